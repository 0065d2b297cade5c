import ../helpers { expect_answers, last_answer }

test "different dollars aren't added" {
  expect_answers("""
    $50 CAD + $20 USD => broken
    C$50 + $20 => broken
    $50 AUD + $20 NZD => broken
    $50 CAD + 20 CAD + CAD $5 => C$75
    $50 CAD at 0.75 USD per CAD => $37.50
    $50 USD + $20 => $70
    """)
  expect_answers("""
    hotel $50 CAD => C$50
    lunch $20 => $20
    total => broken
    total in CAD => C$50
    """)
}
