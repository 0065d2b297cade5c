import ../../helpers { expect_answers, last_answer }

test "a span of days beside a month is a date" {
  expect_answers("""
    Jan 3-5 hotel at $90 a night => $90/night
    Jan 3-5 hotel - $270 => $270
    Jan 3-5
    """)
}

test "however a span of days is written, its line has the answer that it would have without it" {
  joint = each("-", "–", "—", " - ", " – ", " to ", " through ")
  date = each(
    "Jan 3_5",
    "December 24_31, 2027",
    "Sept. 9_12, 2027",
    "3_5 March",
    "3_5 March 2027",
    "May 1st_4",
    "1_4th May",
    "Jan 30_Feb 2",
  ).replace("_", joint)
  for line in [
    "_", "_ - $270", "_: $270", "_ hotel at $90 a night", "hotel _ - $270", "hotel (_) - $270",
    "hotel $270, _", "from _, 2 nights at $90 a night", "_ in Boston - $400-$600",
  ] {
    dated = line.replace("_", date)
    expect (dated, last_answer(dated)) == (dated, last_answer(line.replace("_", "stay")))
  }
}

test "an amount that comes after a date isn't taken for the end of a span" {
  expect_answers("""
    March 3 - 5 boxes at $2 => $10
    March 3 - 4 x $20 => $80
    March 3 - 20 dollars => $20
    March 3 - 5 nights at $90 a night => $450
    March 3 - 2 hundred => 200
    March 3 - 40 => 40
    March 20 - 15 => 15
    we move in May. 3-4 hours at $90 an hour => $270–$360
    $20 - 25 March => broken
    """)
}

test "a month that's also a name is still the month of a date" {
  date = each("March 3", "3 March", "March 3-5", "3 to 5 March", "March 3, 2027")
  expect last_answer("March: $500\n{date} - $40") == "$40"
  expect last_answer("March: $500\nMarch - $40") == "$460"
}

test "a range that's shaped like a phone number is told by what's around it" {
  expect_answers("""
    drive 875-1025 miles => 875–1,025 mi
    piano 500-1000lb => 500–1,000 lb
    flat 750-1200 sq ft => 750–1,200 ft²
    movers 999-1299 dollars => $999–$1,299
    movers USD 999-1299 => $999–$1,299
    third of 900-1200 dollars => $300–$400
    print 500-1000 flyers at $0.10 each => $50–$100
    work 800-1200 hours => 800–1,200 hours
    call 555-1234
    call 550-1200
    call 555-1234 nights
    call 555-1234 evenings
    call 555-1234 in the morning
    call 555-1234 a day ahead
    call 550-0120 weekdays
    call 555-1234 in 30 min => 30 min
    deposit $90 USD 555-1234 => $90
    Bob 555-1234 $20 => $20
    """)
}

test "dates, times and addresses are no ranges" {
  expect_answers("""
    lease 2026 to 2027
    open 2 to 4 p.m.
    open 2 to 4 o'clock
    open 9 to 11 in the morning
    June 3 to 5 nights at $90 a night => $450
    away 1/3 to 12/1 => broken
    01-08 notes => -7
    taxi $20 to 45 Elm Street => $20
    1900 to 2000 flyers => 1,900–2,000
    """)
}
