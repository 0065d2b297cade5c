import ../../amounts/unit { Unit }
import ../../helpers { expect_answers, last_answer }

test "“a” and a unit before a price are one of that unit" {
  expect_answers("""
    a week at $40 a day => $280
    cleaner, an hour at $35 an hour => $35
    total => $315
    2 hours a day at $30 an hour => $60/day
    we leave in a week
    an hour a day at $30 an hour => $30/day
    rate = $40 a day + => broken
    a week at rate => waiting
    """)
}

test "one of any unit costs its price" {
  for unit in Unit.all {
    if unit is :percent | :item or unit.kind.is_money { continue }
    word = unit.spellings.words().list().last() else panic("a unit has a spelling")
    expect last_answer("a {word} at $40 per {word}") == "$40"
  }
}

test "a week is seven days of its price, whatever is around it" {
  start = each(
    "",
    "storage ",
    "van: ",
    "movers, ",
    "truck hire ",
    "van (Friday) ",
    "26 ft van ",
    "hire a van ",
    "Flat 4. ",
    "once we move about ",
  )
  price = each(
    "$40 a day",
    "about forty dollars daily",
    "($30 + $10) a day",
    "rate",
    "truck a day",
    "total",
  )
  above = "truck: $40\nrate = $40 a day\ntotal in dollars a day"
  expect last_answer("{above}\n{start}{each("a week at", "A week @")} {price}") == "$280"
}

test "an article that says how often, or has no price, isn't a number" {
  expect_answers("""
    cleaner once a week at $35 an hour => $35/hour
    a few hours a day at $30 an hour => $30/hour
    a lesson a week at $40 an hour => $40/hour
    several visits a week at $40 each => $40 each
    a day of help a week at $200 a day => $200/day
    2 hours of cleaning a week at $30 an hour => $60
    2 hrs. a day at $30 an hour => $60
    2 long dog walks a day at $10 each => $20
    3 times a week at $10 => $30/week
    (1 + 1) a day at $4 each => $8/day
    help = 2 hours => 2 hours
    help a day at $30 an hour => $60/day
    hotel: $90 => $90
    book a night at hotel
    we leave in a week at 9 am
    week = 5 days => 5 days
    a week at $40 a day => $200
    """)
}
