fn read_lines(note: Str) -> List<Line> {
  var lines = List<Line>(), scope = Scope()
  for text in note.split('\n') { lines.push(read_line(text, lines.size, edit scope)) }
  lines
}

fn last_line(note: Str) -> Line { read_lines(note).last() else panic("a note has a line") }

fn marked(note: Str) -> List<Text> {
  line = last_line(note)
  line.marks.map(mark => "{mark.role.name} {line.text[mark.span.start..mark.span.end]}")
}

test "headings, comments and bullets aren't calculated" {
  expect last_line("## Week 2").content == :heading
  expect last_line("// 2 + 2").content == :prose
  expect marked("2 + 2 // or 5") == ["amount 2", "operator +", "amount 2", "comment // or 5"]
  expect marked(each("- tape $4", "* $4", "1. tape $4", "2) $4")) == ["amount $4"]
}

expect marked("van $40 +") == ["amount $40", "operator +"]

test "a label before : or = names the line" {
  expect marked("Truck hire: about $40") == ["label Truck hire", "amount $40"]
  expect last_line("Day 2 = $40").name == "Day 2"
  expect last_line("Note: call the landlord").name is none
  expect marked(each("2 + 2 =", "2 + 2 = 5")) == ["amount 2", "operator +", "amount 2"]
  expect marked("5 miles in km =") == ["amount 5 miles", "operator in km"]
  expect marked("Total:") == ["total Total"]
}

test "a name means the nearest line above that gave it, even a broken one" {
  expect last_line("a = 1\na = 2\nA").content == :calculation(:name(1, "a"))
  expect last_line("a = 1\na = 2 +\na").content == :calculation(:name(1, "a"))
  expect last_line("x = 1\nx =\nx").content == :calculation(:name(1, "x"))
  expect last_line("a = 1\na = a * 2").content is :calculation(:operation(:name(0, _), _, _))
  expect read_lines("b = a + 1\na = 1")[0].content == :mistake(:unknown_name("a"))
}

test "a section's total is named after its heading" {
  note = "# Packing\ntape: $4\ntotal\n# Summary"
  expect names_after(note).map(name => name.text) == ["tape", "Packing total"]
  expect last_line("{note}\npacking total").content == :calculation(:name(2, "Packing total"))
}

test "a total that was worked out by hand is recognized" {
  by_hand = each(
    "subtotal: $9",
    "Total $9",
    "Tape subtotal = $4 + $5",
    "Packing total $9",
    "total weight = 9 kg",
    "tape sub-total $9",
  )
  expect last_line("# Packing\n$4\n$5\n{by_hand}").stands_for_lines_from == 1
  expect last_line(
    each("$9 in total", "tax on the total: $2", "tax on subtotal: $2", "lump sum $9")
  ).stands_for_lines_from is none
}

fn mentioned_by(text: Str) -> List<Size> {
  var scope = Scope()
  for number, above in ["van: $5", "van hire: $6", "fuel: $7", "subtotal"] {
    _ = read_line(above, number, edit scope)
  }

  scope.lines_mentioned(tokens_of(text))
}

test mentioned_by {
  "a week at (Van Hire)"  => [0, 1]
  "hire $5 // and fuel"   => []
  "fuel + 8% of subtotal" => [3, 2]
}
