import ../helpers { expect_answers, last_answer }

test "a line that would drop its nights breaks" {
  expect_answers("""
    3 nights for 2 people at $90 a night => broken
    4 hours, 2 movers at $35 an hour => broken
    2 people for 3 nights at $90 a night => $540
    hotel for 2 people at $90 a night => $180/night
    3 days for a 26 ft truck at $40 a day => $120
    """)
}
