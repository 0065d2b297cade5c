import ../helpers { expect_answers, last_answer }

test "dividing by a name divides, even if the name is also a unit" {
  expect_answers("""
    cost = $300 => $300
    days = 3 => 3
    cost / days => $100
    2 * cost / days => $200
    ($200 + $100) / days => $100
    cost per day => $300/day
    """)
  expect last_answer("cost = $300\ndays = 3 +\ncost / days") == "waiting"
  expect last_answer("nights: 3\nhotel $270\ntotal\ntotal / nights") == "$90"
  expect last_answer("w = 4 m\nh = 2 m\n{each("w / h", "w/h")}") == "2"
}

test "a unit is still a unit after per or a, in what's converted to, and where it's no name" {
  expect_answers("""
    cost = $300 => $300
    day = 3 => 3
    h = 2 => 2
    cost per day => $300/day
    cost a day => $300/day
    $3 an hour in dollars/day => $72/day
    10 m/s in km / h => 36 km/hour
    rent: $1200 a month => $1,200/month
    rent / week => ≈ $276.16/week
    """)
}
