import ../amounts/writing { amount_text }
import ../helpers { expect_answers }

test "names, percentages and units are carried from line to line" {
  expect_answers("""
    sales tax = 8% => 8%
    rate: $40 a day => $40/day
    trip = 3 days => 3 days
    rate for trip + sales tax => $129.60
    trip in hours => 72 hours
    sofa: $500 => $500
    sofa with sales tax => $540
    sales tax on sofa => $40
    20% tip on $45 => $9
    $45 on 2 lamps => $45
    """)
}

test "subtotals, totals and the grand total" {
  expect_answers("""
    # Truck
    $100 => $100
    $20 => $20
    subtotal => $120
    tax 10% of subtotal => $12
    tip: subtotal * 0.05 => $6
    subtotal => $18
    total => $138
    total split 2 ways => $69
    # Packing
    tape: $4 => $4
    wrap: $6 => $6
    both = tape + wrap => $10
    total => $10
    # Summary
    Truck total => $138
    Packing total => $10
    Truck total => $138
    total => $148
    grand total => $148
    """)
}

test "a subtotal is counted once, whatever is done with it" {
  reuse = each(
    "subtotal",
    "s",
    "t = s",
    "s in cents",
    "s * 2",
    "s + s",
    "s / 3",
    "$99 - s",
    "-s",
    "subtotal: $30",
    "Total $30",
  )
  rows = calculate("$10\n$20\ns = subtotal\n{reuse}\n$5\ntotal")
  expect rows[5].outcome is :answered(total) and amount_text(total.quantity) == "$35"
}

test "a bill can build on its subtotal" {
  expect_answers("""
    subtotal: $100 => $100
    subtotal + 8% => $108
    shipping $5 => $5
    total => $113
    subtotal + 9% => $109
    total => broken
    """)
}

test "a named line that only matches another is a cost of its own" {
  expect_answers("""
    rent: $1,000 => $1,000
    deposit = rent => $1,000
    last month: rent + $200 => $1,200
    sofa: $500 => $500
    delivered = sofa + 10% => $550
    rent => $1,000
    total => $3,750
    """)
}

test "two sections can use one name without their totals overlapping" {
  expect_answers("""
    coffee: $4 => $4
    # Monday
    coffee + $1 => $5
    total => $5
    # Tuesday
    coffee => $4
    coffee => $4
    total => $8
    # Week
    Monday total => $5
    Tuesday total => $8
    total => $13
    // This covers the first line too, and three lines would take its place.
    grand total => broken
    """)
}

test "a total never adds miles to hours" {
  expect_answers("""
    total => broken
    5 miles => 5 mi
    3 hours => 3 hours
    30 min => 30 min
    total => broken
    total in hours => 3.5 hours
    total miles => 5 mi
    """)
}

type Jotting = cost(u16) | broken | remark | heading | subtotal | total | grand_total

// The expected answer for some costs in cents, where none stands for a broken line.
fn sum_of(costs: [Int?]) -> Text {
  if costs.has(none) { return "waiting" }
  if costs.is_empty() { "broken" } else { "{costs.sum(cost => cost else 0).with_commas()} cents" }
}

test "each total is the plain sum of the costs that it covers" (jottings: List<Jotting>) {
  var lines: List<Text> = ["Costs"], costs = List<Int?>(), section: Size = 0, since_total: Size = 0
  for jotting in jottings {
    if jotting is :cost(cents) { costs.push(Int(cents) + 2) }
    if jotting == :broken { costs.push(none) }
    lines.push(match jotting {
      :cost(cents) => "tape {Int(cents) + 2} cents => {sum_of([Int(cents) + 2])}"
      :broken => "5 miles + 3 hours => broken"
      :remark => "ask about parking"
      :heading => "# Next"
      :subtotal => "subtotal => {sum_of(costs[since_total..])}"
      :total => "total => {sum_of(costs[section..])}"
      :grand_total => "grand total => {sum_of(costs)}"
    })

    if jotting == :heading { section = costs.size }
    if jotting is :heading | :subtotal | :total | :grand_total { since_total = costs.size }
  }

  expect_answers(lines.join("\n"))
}
