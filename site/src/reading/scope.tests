import ../helpers { expect_answers, last_answer }

test "another section's total is never this one's" {
  expect_answers("""
    # Truck
    hire $120 => $120
    # Packing
    boxes $40 => $40
    Truck total / 2 => broken
    """)
}

test "a total that's asked for by an earlier heading is that section's, or breaks" {
  heading =
    each("Truck hire", "truck hire:", "🚚 Truck hire", "Truck hire (3 days)", "1. Truck hire")
  ending = each("", "total", "subtotal", "total + $0", "grand total")
  for use in ["_", "_:", "x = _", "_ * 1", "the _ in dollars", "$0 + (_)"] {
    line = use.replace("_", "Truck hire total")
    answer = last_answer("# {heading}\n$120\n{ending}\n# Packing\n$40\ntotal\n{line}")
    if answer != "broken" { expect (line, answer) == (line, "$120") }
  }
}

test "other words before a total leave it this section's" {
  line =
    each("Packing total", "running total", "hire total", "Truck total $40", "Truck total: total")
  expect last_answer("# Packing\n$1\n# Truck\n$120\n# Packing (2)\n$40\n{line}") == "$40"
}
