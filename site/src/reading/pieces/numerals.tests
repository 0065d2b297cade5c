import ../../helpers { expect_answers, last_answer }

test "a whole number in words is read in full" {
  expect_answers("""
    twenty five dollars => $25
    truck hire at forty dollars a day for 3 days => $120
    $40 a day for twenty-one days => $840
    two thousand five hundred dollars => $2,500
    a hundred and five dollars => $105
    fifteen hundred dollars => $1,500
    """)
}

test "thirds, quarters and halves" {
  expect_answers("""
    two thirds of $1800 => $1,200
    a quarter of $1800 => $450
    a day and a half at $40 a day => $60
    two and a half hours at $40 an hour => $100
    one and a quarter hours at $40 an hour => $50
    third floor walk-up fee $75 => $75
    Third floor
    no one is home
    """)
}

test "other ways to write a number in words" {
  expect_answers("""
    two thousand, five hundred dollars => $2,500
    hundred and five dollars => $105
    two million five hundred thousand dollars => $2,500,000
    two and a half thousand dollars => $2,500
    two dozen and a half => 30
    two-and-a-half hours in minutes => 150 min
    an hour and a half in minutes => 90 min
    $40 a day for a day and a half => $60
    10 miles at a dollar and a half a mile => $15
    three quarters of an hour at $40 an hour => $30
    quarter of $1800 => $450
    a third of the $1800 deposit => $600
    """)
}

test "words that aren't one number aren't read as one" {
  expect_answers("""
    two hundred and three hundred => 500
    two fifty dollars => broken
    2 thousand five hundred dollars => broken
    $50 and a half tank of gas => broken
    twenty 5 gallon buckets $40 => $40
    two 26 ft trucks, $40 a day for 3 days => broken
    taxi at seven thirty $25 => $25
    twenty third floor at $75 => $75
    three-quarter bed at $200 => $200
    March twenty five, van at $40 => $40
    the third of March
    first quarter of $1800 => $1,800
    split it fifty-fifty
    a few hundred dollars
    thanks a million
    """)
}

test "“one way” is only words" {
  expect_answers("""
    420 miles one way at $0.65 a mile => $273
    420 miles one way at 10 mpg at $3.80 a gallon => $159.60
    420 miles one way * 2 => 840 mi
    truck $900 one way + $150 => $1,050
    $900 split three ways => $300
    $2,100 split twenty one ways => $100
    one way = 420 miles => 420 mi
    2 * one way => 840 mi
    """)
}

test "“one way” has the effect that “one-way” has, wherever it's put" {
  line = each(
    "420 miles at 10 mpg at $3.80 a gallon",
    "2 * ( 200 miles + 220 miles ) in km",
    "2 tickets , $90 each",
    "fare: two hundred + twenty",
    "two 26 ft trucks at $40 a day for 3 days",
    "$900 + 8% split three ways",
  )
    .words()
    .list()
  for at in 0..=line.size {
    (before, after) = (line[..at].join(" "), line[at..].join(" "))
    for aside in ["one way", "One  Way", "(one way)"] {
      hyphenated = aside.words().list().join("-")
      expect last_answer("{before} {aside} {after}") == last_answer("{before} {hyphenated} {after}")
    }
  }
}

const ones = """
  zero one two three four five six seven eight nine ten eleven twelve thirteen fourteen fifteen
  sixteen seventeen eighteen nineteen
  """
const tens = "twenty thirty forty fifty sixty seventy eighty ninety"

fn spelled(number: Int, has_and: Bool) -> Text {
  if number < 20 { return ones.words().list()[number] }

  (start, rest) = if number < 100 {
    ("{tens.words().list()[number / 10 - 2]}", number % 10)
  } else if number < 1000 {
    ("{spelled(number / 100, has_and)} hundred", number % 100)
  } else {
    ("{spelled(number / 1000, has_and)} thousand", number % 1000)
  }

  joint = if number < 100 { "-" } else if has_and and rest < 100 { " and " } else { " " }
  if rest == 0 { start } else { "{start}{joint}{spelled(rest, has_and)}" }
}

fn expect_read_in_full(number: Int) {
  for has_and in [true, false] {
    usual = spelled(number, has_and)
    for text in [usual, usual.replace("-", " "), usual.replace(" ", "-").upper_ascii()] {
      expect last_answer("hire at {text} dollars a day for 3 days")
        == "${(3 * number).with_commas()}"
      expect last_answer("{text} boxes at $1") == "${number.with_commas()}"
    }
  }
}

test "each number up to a thousand is the same in words as in digits" {
  expect_read_in_full(each(0..=1000))
}

type Group = Int where 0 <= it <= 999

test "any number below a million is the same in words as in digits" (
  thousands: Group,
  rest: Group,
) {
  expect_read_in_full(thousands * 1000 + rest)
}

test "a half adds half a unit, whichever side of the unit it's on" (count: Group) {
  whole = each("{count}", spelled(count, true))
  time = each("{whole} and a half hours", "{whole} hours and a half", "{whole} and one half hours")
  expect last_answer(each("{time} at $2 an hour", "help, $2 an hour for {time} on Friday"))
    == "${(2 * count + 1).with_commas()}"
}

test "a quarter is read wherever a half is" (count: Group) {
  (part, dollars) = each(("half", 2), ("quarter", 1))
  whole = each("{count}", spelled(count, true))
  (time, hours) = each(
    ("{whole} and a {part} hours", count),
    ("{whole} and one {part} hours", count),
    ("{whole} hours and a {part}", count),
    ("two-and-a-{part} hours", 2),
    ("two hundred and one {part} hours", 200),
    ("an hour and a {part}", 1),
    ("hour and a {part} of work", 1),
  )
  for line in ["{time} at $4 an hour", "help, $4 an hour for {time} on Friday"] {
    expect last_answer(line) == "${(4 * hours + dollars).with_commas()}"
  }
}

test "a quarter is of the scale before it, or of an amount after it" {
  expect_answers("""
    a million and a quarter dollars => $1,250,000
    two and a quarter thousand dollars => $2,250
    2 hours and a quarter of an hour => 2.25 hours
    10 miles and a quarter of 8 miles => 12 mi
    $50 and a quarter of $200 => $100
    $50 and a quarter tank of gas => $50
    """)
}

test "thirds and quarters take their share" {
  (count, (part, share)) = (each(1, 2, 3, 5), each(("third", 40), ("quarter", 30)))
  top = each("{count} ", "{spelled(count, true)} ", "{spelled(count, true)}-")
  fraction = "{top}{part}{if count > 1 { "s" } else { "" }}"
  expect last_answer("rent: $120\nSam pays {fraction} of {each("$120", "the rent")}")
    == "${count * share}"
}

test "a dozen and half a dozen" {
  expect_answers("""
    a dozen boxes at $2 each => $24
    half a dozen boxes at $2 each => $12
    a dozen and a half boxes at $2 each => $36
    $24/a dozen => $2
    $24/half a dozen => $4
    """)
}

test "they're read just where “twelve” and “six” are" {
  line = each(
    "N",
    "N boxes",
    "Sam has N of them",
    "boxes = N\nboxes * $2",
    "about N boxes, $2 each",
    "N boxes for $20",
    "$2 each for N",
    "$2 each N boxes",
    "$40 a day N days",
    "26 ft N vans at $40 a day",
    "$40 a day for N days",
    "N miles at $2 a mile",
    "N trips a week at $3 each",
    "N 26 ft trucks at $40 a day",
    "$120 split N ways",
    "$120 divided by N",
    "2 ^ N - N",
    "half of (N)",
    "two hundred and N dollars",
  )
  (phrase, number) = each(
    ("a dozen", "twelve"),
    ("A Dozen", "twelve"),
    ("half a dozen", "six"),
    ("half-a-dozen", "six"),
    ("a half dozen", "six"),
  )
  expect last_answer(line.replace("N", phrase)) == last_answer(line.replace("N", number))
}

test "a dozen in a price or a name isn't a count" {
  expect_answers("""
    eggs $4 a dozen => $4 each
    half a dozen eggs at $4 a dozen => $2
    a dozen eggs at $4 a dozen => $4
    $4 per dozen for 2 dozen => $8
    dozen rolls: $6 => $6
    2 * a dozen rolls => $12
    half a dozen rolls => $3
    """)
}

test "a total counts the costs whose amounts are in words" {
  expect_answers("""
    a week at $40 a day => $280
    cleaner, an hour at $35 an hour => $35
    a dozen boxes at $2 each => $24
    half a dozen crates at $2 each => $12
    one and a quarter hours at $40 an hour => $50
    total => $401
    """)
}
