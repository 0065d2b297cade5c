import ./sheet { calculate }

fn last_row(note: Str) -> Row { calculate(note).last() else panic("a note has a line") }
fn detail(note: Str) -> Text? { trouble_with(last_row(note))?.detail }

expect lines_text([0]) == "line 1"
expect lines_text([1, 2, 4, 5, 6]) == "lines 2, 3 and 5–7"

test "an answer is traced to its sources, and to theirs" {
  rows = calculate("rate = $4 a day\n9 miles\nrate for 2 days\nsubtotal\ntotal\n$1")
  expect parts_in(rows, 4)
    == [:indirect_source, :left_out, :source, :bystander, :answer, :bystander]
}

test "a blank answer is traced to the broken line" {
  expect parts_in(calculate("a = 1 +\n5\nb = a\nb * 2"), 3)
    == [:indirect_source, :bystander, :source, :answer]
}

test "a total says what it counted and what it skipped" {
  row = last_row("a: $1\n2 miles\na + $2\n$4\nsubtotal\nsubtotal * 2\ntotal")
  expect account_of(row)
    == "From lines 3 and 4. Skips line 1 (already in line 3). "
      + "Skips line 2 (other units). Skips line 6 (worked out from a total)."
}

expect account_of(last_row("sofa: $800\nsofa + 8% (not counted)"))
  == "Totals don’t count this line. From line 1."

test "a weight or a volume that could be a size says how to write either meaning" {
  way = each("750 ml wine $12", "5 lb of nails at $3", "5 lb nails at $3 a lb")
  expect detail("750 ml wine at $12 a bottle")?.contains("“{way}”") == true
  expect last_row(way).outcome is :answered(_)
}

test "a line with no answer says why" {
  expect detail("5 miles + 3 hours") == "Can’t add or subtract miles and hours."
  expect detail("5 miles\n3 hours\ntotal")
    == "Can’t total miles with hours. Say which to count, as in “total in miles”."
  expect detail("€5 in dollars")?.contains("Give your own rate") == true
  expect detail("a = 1 / 0\na") == "This depends on line 1, which has no answer yet."
  expect detail("€20 at 1.10 dollars per euro") is none
}

expect detail("coupon: $50 off\nless coupon")?.contains("already negative") == true

test "different dollars are mixed units, and the way out can be typed as it's given" {
  expect trouble_with(last_row(each("$50 CAD + $20 USD", "C$50 + $20", "$50 AUD + $20 NZD")))?.brief
    == "mixed units"
  expect detail("hotel $50 CAD\nlunch $20\ntotal")
    == "Can’t total CAD with dollars. Say which to count, as in “total in CAD”."
}

test "a line that would drop its nights shows how to multiply and how to describe" {
  way = each("3 nights x 2 people at $90 a night", "2 people: 3 nights at $90 a night")
  expect detail("3 nights for 2 people at $90 a night")?.contains("“{way}”") == true
}

expect detail("sofa: $800\nsofa + 8%\nsofa + 10%\ntotal")
    ?.starts_with("Lines 2 and 3 would each be counted in place of line 1.")
  == true

expect detail("sofa $850\nlamp $200\nsubtotal: $1000\nsubtotal + 8%\ntotal")
  == "Line 4 builds on line 3, which says $1,000, but its lines come to $1,050."

test "a percentage that only a comma joins to its price shows each way out" {
  way = each("$800 with tax at 8%", "$800 including tax at 8%", "tax on $800 at 8%")
  expect detail("sofa $800, tax at 8%")?.contains("“{way}”") == true
  expect last_row(way).outcome is :answered(_)
}

expect detail("hotel HK$900")?.starts_with("The currency “HK$” is unknown") == true
expect detail("hotel $900 SGD")?.starts_with("The currency “SGD” is unknown") == true
