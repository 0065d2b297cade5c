import ../../helpers { expect_answers }

test "units that are written once go for both ends" {
  expect_answers("""
    three to four hours => 3–4 hours
    3 hours to 4 => 3–4 hours
    10-15% => 10–15%
    $3.50 to $4 a gallon => $3.50–$4/gal
    $40/hr-$60 => $40–$60/hour
    $400-600 in 2 payments => $400–$600
    $2-3 each => $2–$3 each
    $20-30 every 2 weeks => $10–$15/week
    8-10 L/100 km => 0.08–0.1 L/km
    2-3 times a week => 2–3/week
    90 min to 2 hours a day => 90–120 min/day
    """)
}

test "a part that's added to one end isn't added to the other" {
  expect_answers("""
    1 to 1 hour 30 min => 1–1.5 hours
    1 hour 30 min to 2 => 1.5–2 hours
    2 to 3 hours and a half a day => 2–3.5 hours/day
    """)
}

test "a closing scale goes for both ends if the first stays the smaller" {
  expect_answers("""
    $1-2k => $1,000–$2,000
    $500-2k => $500–$2,000
    $2-2k => $2–$2,000
    $0.5k-900k => $500–$900,000
    $1-2m => $1,000,000–$2,000,000
    two to three thousand dollars => $2,000–$3,000
    2-3 dozen eggs => 24–36
    50 cents to $1k => 50–100,000 cents
    """)
}

test "ends of one kind are shown in the first's units, and others break the line" {
  expect_answers("""
    90 min to 2 hours => 90–120 min
    $35 a day to $280 a week => $35–$40/day
    $400 to 600 euros => broken
    $20 to 30 miles => broken
    50 miles to 60 mph => broken
    $400-€600 at 1.10 dollars per euro => broken
    """)
}

test "a currency's code goes for both ends, unless each has its own" {
  expect_answers("""
    $400-$600 CAD => C$400–C$600
    $400-600 CAD => C$400–C$600
    CAD $400-$600 => C$400–C$600
    $40 CAD a night to $60 => C$40–C$60/night
    $40-60 a night CAD => C$40–C$60/night
    $400 CAD to $600 USD => broken
    $400 USD to 600 CAD => broken
    $400-C$600 => broken
    """)
}

test "an end can be a fraction, or one of a unit" {
  expect_answers("""
    1/2 to 3 hours => 0.5–3 hours
    1/2-3/4 cup => 0.5–0.75 cups
    1 1/2 to 2 hours => 1.5–2 hours
    $600/2 to 3 people => $200–$300
    $30/2 to 3 => $10–$15
    30 min to an hour at $90 an hour => $45–$90
    half an hour to an hour and a half => 0.5–1.5 hours
    a week to 10 days at $40 a day => $280–$400
    5 min to a day care => 5 min
    1.10 dollars to a euro => $1.10
    a quarter of an hour to 2 hours => 0.25–2 hours
    away 1/8 to 10 => 0.125
    """)
}

test "“times” is no plural where it multiplies" {
  expect_answers("""
    n = 2 => 2
    3-10 times 2 => -17
    3-10 times n => -17
    3-10 times at $2 => $6–$20
    """)
}

test "a hyphen can join numbers in words" {
  expect_answers("""
    three-four hours at $90 an hour => $270–$360
    Twenty-thirty boxes at $2 => $40–$60
    two-three hundred dollars => $200–$300
    twenty-one days => 21 days
    taxi at seven-thirty $25 => $25
    two-fifty dollars
    """)
}
