import ../helpers { expect_answers }

test "a mark straight after a number is feet or inches" {
  expect_answers("""
    5'10" in cm => 177.8 cm
    80” in cm => 203.2 cm
    26' truck at $40 a day for 3 days => $120
    55" TV box $22 => $22
    """)
}
