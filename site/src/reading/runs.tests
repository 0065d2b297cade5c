import ../helpers { expect_answers, last_answer }

test "the dash between a description and its price is no minus" {
  expect_answers("""
    truck (U-Haul) - $120 => $120
    fuel - $80 => $80
    boxes, tape, etc. - $35 => $35
    movers? – $400-$600 => $400–$600
    March 3 - $40 => $40
    total => $675–$875
    """)
  expect_answers("""
    Acme Inc. - $120 => $120
    "Big Van" - $120 => $120
    truck (U-Haul) - 3 days at $40 a day => $120
    """)
}

test "a minus stays one if it touches its amount, or follows a colon, an amount, a name or a total" {
  expect_answers("""
    refund (lamp) -$50 => -$50
    refund (lamp)-$50 => -$50
    refund: - $50 => -$50
    lamp/rug returned: - $50 => -$50
    van $120 (U-Haul) - $20 => $100
    ($120 + $30) - $20 => $130
    2 lamps (returned) -$50 => broken
    """)
  expect last_answer("van: $120\n{each("van", "van (U-Haul)", "total", "total.")} - $20") == "$100"
}
