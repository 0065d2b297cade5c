import ../helpers { expect_answers }

test "a span of days beside a month is a date" {
  expect_answers("""
    Jan 3-5 hotel at $90 a night => $90/night
    Jan 3-5 hotel - $270 => $270
    Jan 3-5
    """)
}
