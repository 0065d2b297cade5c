import ../helpers { expect_answers }

test "a total doesn't add back a discount that was taken away" {
  start = """
    sofa $800 => $800
    table $200 => $200
    subtotal => $1,000
    discount: 10% of subtotal => $100
    """
  expect_answers("""
    {start}
    after discount: subtotal - discount => $900
    tax: 8% of after discount => $72
    total => $972
    """)
  expect_answers("""
    {start}
    less discount => -$100
    total => $900
    """)
}

test "a deposit that's taken away is still a cost, unlike a coupon" {
  expect_answers("""
    # Furniture
    sofa: $800 => $800
    store coupon: $50 => $50
    sofa - store coupon => $750
    total => $750
    # Movers
    movers: $1200 => $1,200
    deposit: $200 => $200
    balance: movers - deposit => $1,000
    total => $1,200
    grand total => $1,950
    """)
}
