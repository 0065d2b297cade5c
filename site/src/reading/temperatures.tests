import ../helpers { expect_answers, last_answer }

test "a difference isn't converted as a temperature" {
  expect_answers("""
    68°F - 50°F in celsius => broken
    68°F - 50°F => 18°F
    68°F in celsius => 20°C
    """)
}
