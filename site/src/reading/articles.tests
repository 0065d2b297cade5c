import ../helpers { expect_answers }

test "“a” and a unit before a price are one of that unit" {
  expect_answers("""
    a week at $40 a day => $280
    cleaner, an hour at $35 an hour => $35
    total => $315
    2 hours a day at $30 an hour => $60/day
    we leave in a week
    """)
}
