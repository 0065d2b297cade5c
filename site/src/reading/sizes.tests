import ../helpers { expect_answers }

test "a size is ignored before a price for another kind of unit" {
  expect_answers("""
    26 ft truck at $40 a day for 3 days => $120
    100 sq ft storage unit at $89 a month for 2 months => $178
    3.5 tonne van at £60 a day for 2 days => £120
    100 sq ft at $2 per sq ft per month for 2 months => $400
    2 movers at $35 an hour for 4 hours => $280
    Motel 6 at $79 a night => $474/night
    2 bedroom flat at $900 a month => $1,800/month
    """)
}

test "a length or an area that could be a size or a quantity breaks its line" {
  expect_answers("""
    55 inch TV at $400 => broken
    55 inch TV at $400 each => broken
    55 inch TV $400 => $400
    30 ft rope at $2 a foot => $60
    30 ft of rope at $2 => $60
    420 miles at $0.65 => $273
    3 days at $40 => $120
    12 gallons gas at $3.80 => $45.60
    """)
}
