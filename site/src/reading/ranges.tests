import ../helpers { expect_answers }

test "a price range breaks its line, and holds up only the total" {
  expect_answers("""
    movers $400-$600 => broken
    tape $4 => $4
    total => waiting
    $400 - $600 => -$200
    $600-$400 => $200
    $100-$20-$30 => $50
    """)
}
