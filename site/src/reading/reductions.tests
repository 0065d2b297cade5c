import ../helpers { expect_answers }

test "a discount isn't added to its price" {
  expect_answers("""
    sofa $800 with a 20% discount => $640
    sofa $800 at a 20% discount => $640
    sofa $800 and $50 off => broken
    sofa: $800 => $800
    coupon: $50 => $50
    sofa with coupon => broken
    """)
}
