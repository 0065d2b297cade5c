import ../helpers { expect_answers }

test "a times sign between a price and a unit gives money" {
  expect_answers("""
    truck 3 days x $40 => $120
    hotel $79 x 3 nights => $237
    2 movers x 4 hours x $35 => $280
    fuel: 420 miles / 10 mpg * $3.80 => $159.60
    van 2 days times $30 + $15 => $75
    total => $871.60
    rent: $900 => $900
    rent x 12 months => $10,800
    rent * 12 days / 30 days => $360
    55 inch TV x $400 => broken
    $40 a day * 26 ft => broken
    """)
}
