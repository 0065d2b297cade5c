import ../helpers { expect_answers }

test "a range that's shaped like a phone number is told by what's around it" {
  expect_answers("""
    drive 875-1025 miles => 875–1,025 mi
    piano 500-1000lb => 500–1,000 lb
    flat 750-1200 sq ft => 750–1,200 ft²
    movers 999-1299 dollars => $999–$1,299
    movers USD 999-1299 => $999–$1,299
    third of 900-1200 dollars => $300–$400
    print 500-1000 flyers at $0.10 each => $50–$100
    work 800-1200 hours => 800–1,200 hours
    call 555-1234
    call 550-1200
    call 555-1234 nights
    call 555-1234 evenings
    call 555-1234 in the morning
    call 555-1234 a day ahead
    call 550-0120 weekdays
    call 555-1234 in 30 min => 30 min
    deposit $90 USD 555-1234 => $90
    Bob 555-1234 $20 => $20
    """)
}

test "dates, times and addresses are no ranges" {
  expect_answers("""
    lease 2026 to 2027
    open 2 to 4 p.m.
    open 2 to 4 o'clock
    open 9 to 11 in the morning
    June 3 to 5 nights at $90 a night => $450
    away 1/3 to 12/1 => broken
    01-08 notes => -7
    taxi $20 to 45 Elm Street => $20
    1900 to 2000 flyers => 1,900–2,000
    """)
}

test "“times” is no plural where it multiplies" {
  expect_answers("""
    n = 2 => 2
    3-10 times 2 => -17
    3-10 times n => -17
    3-10 times at $2 => $6–$20
    """)
}

test "a hyphen can join numbers in words" {
  expect_answers("""
    three-four hours at $90 an hour => $270–$360
    Twenty-thirty boxes at $2 => $40–$60
    two-three hundred dollars => $200–$300
    twenty-one days => 21 days
    taxi at seven-thirty $25 => $25
    two-fifty dollars
    """)
}
