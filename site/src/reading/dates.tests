import ../helpers { expect_answers, last_answer }

test "a span of days beside a month is a date" {
  expect_answers("""
    Jan 3-5 hotel at $90 a night => $90/night
    Jan 3-5 hotel - $270 => $270
    Jan 3-5
    """)
}

test "however a span of days is written, its line has the answer that it would have without it" {
  joint = each("-", "–", "—", " - ", " – ", " to ", " through ")
  date = each(
    "Jan 3_5",
    "December 24_31, 2027",
    "Sept. 9_12, 2027",
    "3_5 March",
    "3_5 March 2027",
    "May 1st_4",
    "1_4th May",
    "Jan 30_Feb 2",
  ).replace("_", joint)
  for line in [
    "_", "_ - $270", "_: $270", "_ hotel at $90 a night", "hotel _ - $270", "hotel (_) - $270",
    "hotel $270, _", "from _, 2 nights at $90 a night", "_ in Boston - $400-$600",
  ] {
    dated = line.replace("_", date)
    expect (dated, last_answer(dated)) == (dated, last_answer(line.replace("_", "stay")))
  }
}

test "an amount that comes after a date isn't taken for the end of a span" {
  expect_answers("""
    March 3 - 5 boxes at $2 => $10
    March 3 - 4 x $20 => $80
    March 3 - 20 dollars => $20
    March 3 - 5 nights at $90 a night => $450
    March 3 - 2 hundred => 200
    March 3 - 40 => 40
    March 20 - 15 => 15
    we move in May. 3-4 hours at $90 an hour => $270–$360
    $20 - 25 March => broken
    """)
}

test "a month that's also a name is still the month of a date" {
  date = each("March 3", "3 March", "March 3-5", "3 to 5 March", "March 3, 2027")
  expect last_answer("March: $500\n{date} - $40") == "$40"
  expect last_answer("March: $500\nMarch - $40") == "$460"
}
