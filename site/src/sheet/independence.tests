import ../helpers { answers, last_answer }

// A semicolon parts the lines.
fn ending(lines: Str) -> Text { last_answer(lines.replace("; ", "\n")) }

test "a summary of typed totals waits for a broken line in an earlier section" {
  truck = "# Truck\nhire $120\nfuel $80\ntotal\n# Packing"
  summary = "total\n# Summary\nTruck total: $200\nmove total: $240\ntotal"
  expect answers("{truck}\nboxes $40\n{summary}")[3..]
    == ["$200", "", "$40", "$40", "", "$200", "$240", "$240"]
  expect answers("{truck}\nboxes $40 +\n{summary}")[3..]
    == ["$200", "", "broken", "waiting", "", "$200", "$240", "waiting"]
}

test "a line waits if it can't be told whether one above is a total, or gives a name" {
  (lines, slip, mended, due) = each(
    ("hotel: $90?; # A; stay total: a week at hotel, 2 * hotel; $5; subtotal", " +", "", "$185"),
    (
      "hotel: $90?; # A; plan: book a night at hotel; # B; 2 days, plan, $40 a day",
      " +",
      "",
      "$80",
    ),
    ("sofa: $500; sofa total = sof? + 8%; $5; subtotal", "", "a", "$545"),
    ("# Truck; Truck total $200?; # Summary; $5; Truck total", " +", "", "$200"),
    ("# Truck; $200; total?; # Summary; Truck total; $5; total", " +", "", "$205"),
  )
  expect ending(lines.replace("?", mended)) == due
  expect ending(lines.replace("?", slip)) == "waiting"
}
