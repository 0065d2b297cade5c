import ../../helpers { expect_answers, last_answer }
import ../../sheet/sheet { calculate }

test "a price range is one amount, which a total counts" {
  expect_answers("""
    movers $400-$600 => $400–$600
    tape $4 => $4
    total => $404–$604
    $400 - $600 => -$200
    $600-$400 => $200
    $100-$20-$30 => $50
    """)
}

test "an unspaced dash between prices is a range if they rise, and otherwise subtracts" {
  (first, second) = (each(9, 400, 1200), each(9, 400, 1200))
  form = each("$N", "£N.50", "N€", "N dollars", "$Nk", "$N/hour", "$N each")
  (low, high) = (form.replace("N", "{first}"), form.replace("N", "{second}"))
  line = each("_", "movers: _", "2 movers - _ - ask Sam", "2 * _", "(_) + 8%", "less _")
  dash = each("-", "–")

  tight = line.replace("_", "{low}{dash}{high}")
  spaced = last_answer(line.replace("_", "{low} {dash} {high}"))
  if first < second {
    in_words = last_answer(line.replace("_", "{low} to {high}"))
    expect last_answer(tight) == in_words and (in_words.contains("–") or in_words.contains(" to "))
  } else {
    expect last_answer(tight) == spaced
  }
}

test "a space, a longer chain or a plain number makes it a minus" {
  expect last_answer(
    each("$4 -$6", "$4- $6", "$4−$6", "$1-$2-$1", "$4-$1-$5", "$4 -$1-$5", "($4)-($6)")
  ) == "-$2"
  expect last_answer("4-6") == "-2"
  expect last_answer("$4 - $1-$5") == "-$1 to $3"
}

test "a range or a ratio isn't worked out as a sum" {
  expect_answers("""
    movers between $400 and $600 => $400–$600
    movers between $600 and $400 => broken
    $400 split 50/50 => broken
    $400 split 60-40 => broken
    $400 split (60-40) => $20
    between us, $400 and $600 => $1,000
    """)
}

test "no wording of a range of prices gives just one figure" {
  form = each("$N", "N euros", "$N an hour", "about $N")
  (wording, is_read) = each(
    ("between A and B", true),
    ("from A to B", true),
    ("A to B", true),
    ("A or B", false),
    ("A up to B", false),
  )

  (low, high) = (form.replace("N", "400"), form.replace("N", "600"))
  line = each("_", "movers: _", "2 movers, _, ask Sam", "_ + 8%", "x = (_) * 2")
  (least, most) = (last_answer(line.replace("_", low)), last_answer(line.replace("_", high)))
  expect last_answer(line.replace("_", wording.replace("A", low).replace("B", high)))
    == if is_read { "{least.replace("/hour", "")}–{most}" } else { "broken" }
}

test "no ratio is taken for a number of shares" {
  first = each(50, 60, 30)
  ratio = "{first}{each("/", "-", "–")}{100 - first}"
  line = each("$400 split _", "$400 + 8% split _ with Sam", "split $400 by _", "$400 split up _")
  expect last_answer(line.replace("_", ratio)) == "broken"
}

test "a range is joined by “to” or a dash" {
  line = each(
    "$400-$600",
    "$400-600",
    "$400–$600",
    "$400 – $600",
    "400 to 600 dollars",
    "from $400 to $600",
  )
  expect last_answer(line) == "$400–$600"
}

test "a range goes wherever one amount can" {
  expect_answers("""
    5-10 miles in km => 8.04672–16.09344 km
    50-68°F in celsius => 10–20°C
    2 to 3 hours at $90 an hour => $180–$270
    420 miles at 8-10 mpg at $3.50 to $4 a gallon => $147–$210
    20-30 large boxes at $2 each => $40–$60
    $600 split 2-3 ways => $200–$300
    $100 split 3 to 4 ways => ≈ $25–$33.33
    20-26 ft truck at $40 a day for 3 days => $120
    $800 with a 10-20% discount => $640–$720
    $20-$50 off => -$50 to -$20
    $50-80 on boxes => $50–$80
    movers-$400-$600 => $400–$600
    $1000 - $400-$600 => $400–$600
    ($400-$600)/2 => $200–$300
    2.2 to 3.1 gallons rounded up => 3–4 gal
    3-4 hours + 10-20 miles => broken
    $100 / (0 to 2) => broken
    2 ^ (2 to 3) => broken
    (2 to 3) ^ 2 => 4–9
    """)
}

test "what is no range is read as it always was" {
  expect_answers("""
    $1000-$400-$600 => $0
    3-10 => -7
    12*40-500 => -20
    $5-10% => $4.50
    $100-200 miles at $0.30 a mile => $40
    $20 to 30 people => $20
    5 miles to 10 big stores => 5 mi
    June 3 to 5, hotel $258 => $258
    parking $20 to 30 June => $20
    9am to 5pm parking $20 => $20
    9 to 11 am => 9
    2027-01-08
    call 555-867-5309
    $400-€600 => broken
    3 miles to 4 hours => broken
    $600 to $400 => broken
    $20+$5-$10 => broken
    $400 split 40-60 => broken
    $400 split 40-60 between friends => broken
    room 2-$90 => broken
    room 2 to $90 => $90
    Day 1 – 200 miles => broken
    """)
}

test "the rules for counts, sizes and prices take a range for one amount" {
  expect_answers("""
    2-3 movers, 4 hours at $35 an hour => broken
    two to three big men, 4 hours at $35 an hour => broken
    2-3 pizzas $30 => $30
    3-4 nights for 2 people at $90 a night => broken
    2-3 trucks, 20-26 ft, at $40 a day => $80–$120/day
    50-55 inch TV at $400 => broken
    a week at 40-60 dollars a day => $280–$420
    third of 600-900 dollars => $200–$300
    2-3 dozen eggs at $4-5 a dozen => $8–$15
    2 dozen eggs at $4 a dozen to $5 a dozen => $8–$10
    $60 every 2-3 weeks => $20–$30/week
    1 hour 30 to 45 min at $60 an hour => $90–$105
    $800 and $20-$50 off => broken
    $4 to 5 dozen => broken
    $40-50pp => broken
    $40 to 50-ish => broken
    2-3 movers: 4 hours at $120 an hour => $480
    2-3 movers + 10% => $528
    2-3 movers, 4 hours at $35 an hour => broken
    """)
}

// Each N stands for a figure.
const sentences: List<Text> = [
  "N trucks at $40 a day",
  "N ft truck at $40 a day",
  "N ft rope at $2",
  "N ft of rope at $2",
  "N ml wine at $12 a bottle",
  "N movers, 4 hours at $35 an hour",
  "2 movers, N hours at $35 an hour",
  "N nights, $120 a night",
  "2 rooms for N nights at $90 a night",
  "N days x $40",
  "$N * 3 days",
  "N coffees a day at $4 each for a week",
  "$800 with N% off",
  "$800 with a $N coupon",
  "less $N",
  "N% off $60",
  "$N off",
  "train $N off peak",
  "2 pizzas $N off",
  "coupon of $N and $800",
  "a week at $N a day",
  "hotel ($N), 3 nights",
  "Truck - $N",
  "$N - booked online",
  "$N +",
  "$N and $100",
  "$N or $100",
  "N°F - 1°F in celsius",
  "total $N",
  "gas + tolls = $N",
  "3 x $40 = $N",
  "$N as % of $100",
  "€N at 1.10 dollars per euro",
  "€N CAD",
  "$N CAD",
]

test "whatever the sentence, a range gives what its two ends give" {
  sentence = sentences[each(0..sentences.size)]
  (low, high) = (last_answer(sentence.replace("N", "4")), last_answer(sentence.replace("N", "8")))
  both = calculate(sentence.replace("N", each("4-8", "4 to 8")))[0]
  if low == "broken" or high == "broken" {
    expect both.lacks_answer()
    return
  }

  ends = ["4", "8"].filter_map(end => calculate(sentence.replace("N", end))[0].input(0))
  expect ends is [one, other]
    and both.input(0)?.answer.quantity.size
      == one.answer.quantity.size.joined(other.answer.quantity.size)
}

test "“between” and “from” are part of the range that they open" {
  expect_answers("""
    between $400 and $600 => $400–$600
    between about two hundred and three hundred dollars => $200–$300
    $45 x between 3 and 4 hours => $135–$180
    $2 each for between 20 and 30 boxes => $40–$60
    12 boxes at from $2 to $3 => $24–$36
    between 20 and 30 boxes => 20–30
    between 2 and 3 movers, 4 hours at $35 an hour => broken
    $50 from 200 to 300 people => $50
    tape $12, between 2 and 3 rolls => $12
    between 3 miles and 4 hours => broken
    """)
}

test "“between” still shares an amount out" {
  line = each("$600 split _", "split $600 _", "$600 split evenly _", "$600 shared _")
  ways = each("between 2 and 3 people", "between 2-3 people", "between 2 to 3")
  expect last_answer(line.replace("_", ways)) == "$200–$300"
}

test "a minus that has nothing to subtract from belongs to its end" {
  expect_answers("""
    -$56 to $184 => -$56 to $184
    -$50 to -$20 => -$50 to -$20
    -$50 to -$20 off => -$50 to -$20
    low of -5 to 10°C in fahrenheit => 23–50°F
    between -5 and 5 => -5 to 5
    $100 + -$20 to $50 => $80–$150
    $100 -$20 to $50 => $50–$80
    truck-$400 to $600 => $400–$600
    less $20 to $50 => -$50 to -$20
    -$20-$50 => -$70
    (-2 to 3) ^ 2 => 0–9
    $100 / (-1 to 2) => broken
    """)
}

fn reading(line: Str) -> Text {
  if calculate(line)[0].line.content is :calculation(formula) { formula.text() } else { "" }
}

test reading {
  "$1000 - $400-600"   => "$1,000 − $400–$600"
  "3 to 4 days x $40"  => "3–4 days × $40"
  "$20-$50 off"        => "−($20–$50)"
  "2 * (-$50 to -$20)" => "2 × (-$50 to -$20)"
  "(2 to 3) ^ 2"       => "(2–3) ^ 2"
}

test "a line can stop where a range or a price might begin" {
  expect last_answer(each("a week at", "third of", "between", "from about", "to -")) == ""
  expect last_answer(each("$4 to", "between $4 and", "from $4 to about")) == "$4"
}
