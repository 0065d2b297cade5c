import ../helpers { expect_answers, last_answer }

// A comma parts the lines.
fn ending(lines: Str) -> Text { last_answer(lines.replace(", ", "\n")) }

test "a cost that's built on a typed total of something else is counted" {
  expect_answers("""
    hire $120 => $120
    total distance = 420 miles => 420 mi
    fuel: total distance at 10 mpg at $3.80 a gallon => $159.60
    total => $279.60
    mileage: total distance at $0.99 a mile => $415.80
    total => $695.40
    """)
  expect_answers("""
    # Facts
    total boxes: 30 => 30
    # Costs
    hire $120 => $120
    packing: total boxes * $2 => $60
    total => $180
    grand total => $180
    """)
}

test "a cost that's built on the page's total of something else is counted" {
  expect_answers("""
    first leg 200 miles => 200 mi
    second leg 220 miles => 220 mi
    total => 420 mi
    fuel: total at 10 mpg at $3.80 a gallon => $159.60
    hire $120 => $120
    total => $279.60
    total in miles => 420 mi
    """)
  expect_answers("""
    rent $900 a month => $900/month
    power $100 a month => $100/month
    total => $1,000/month
    first year: total * 12 months => $12,000
    deposit $900 => $900
    total => $12,900
    """)
}

test "what's built on a total of money is skipped, even by way of another unit" {
  longer = "daily = total / 3 days, longer trip: daily * 7 days"
  expect ending("hire $120, fuel $90, total, {longer}, boxes $40, total") == "$250"
  expect ending("hire $120, fuel $80, truck total: $200, truck total / 2, boxes $40, total")
    == "$240"
}
