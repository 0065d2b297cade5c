import ../helpers { expect_answers }

test "a whole number in words is read in full" {
  expect_answers("""
    twenty five dollars => $25
    truck hire at forty dollars a day for 3 days => $120
    $40 a day for twenty-one days => $840
    two thousand five hundred dollars => $2,500
    a hundred and five dollars => $105
    fifteen hundred dollars => $1,500
    """)
}

test "thirds, quarters and halves" {
  expect_answers("""
    two thirds of $1800 => $1,200
    a quarter of $1800 => $450
    a day and a half at $40 a day => $60
    two and a half hours at $40 an hour => $100
    third floor walk-up fee $75 => $75
    Third floor
    no one is home
    """)
}
