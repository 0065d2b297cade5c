import ../helpers { expect_answers, last_answer }

test "a line that begins with less or minus is a deduction" {
  expect_answers("""
    sofa $800 => $800
    less the $200 deposit => -$200
    minus a $50 coupon => -$50
    Less trade-in: $100 => -$100
    total => $450
    """)
  expect_answers("""
    coupon: $50 => $50
    sofa $800 => $800
    {each("less the coupon", "less coupon")} => -$50
    total => $750
    """)
  expect_answers("""
    less deposit $200 => -$200
    less the 2 lamps at $25 => -$50
    less the $20-$50 rebate => -$50 to -$20
    less deposit -$200 => -$200
    less coupon $50 off => -$50
    """)
}

test "“less than” and “less expensive” are only words" {
  expect_answers("""
    less than $50 => $50
    less expensive van $90 => $90
    Less expensive van: $90 => $90
    less-than-truckload $400 => $400
    """)
}
