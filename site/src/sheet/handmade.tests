import ../helpers { expect_answers, last_answer }

test "a total that's written by hand isn't counted again" {
  expect_answers("""
    hire $120 => $120
    fuel $80 => $80
    truck total: $200 => $200
    boxes $40 => $40
    total so far $240 => $240
    hotel $258 total => $258
    total => $498
    truck total / 2 => $100
    """)
}

test "two totals with different labels aren't one because their amounts match" {
  word = each("subtotal", "total")
  expect last_answer("Truck {word}: $200\nPacking {word}: $200\ntotal") == "$400"
}
