import ../helpers { expect_answers }

test "a cost isn't lost for what's written around it" {
  expect_answers("""
    gas + tolls = $80 => $80
    box #1 = $5 => $5
    truck: 3 days = $120 => $120
    https://example.com/trucks/26 $40 => $40
    total => $245
    dinner $50pp => broken
    total => waiting
    """)
}
