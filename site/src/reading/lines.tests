import ../helpers { expect_answers }
import ../sheet/sheet { calculate }

fn read_lines(note: Str) -> List<Line> {
  var lines = List<Line>(), scope = Scope()
  for text in note.split('\n') { lines.push(read_line(text, lines.size, edit scope)) }
  lines
}

fn last_line(note: Str) -> Line { read_lines(note).last() else panic("a note has a line") }

fn highlighted(note: Str) -> List<Text> {
  line = last_line(note)
  line.highlights.map(
    highlight => "{highlight.role.name} {line.text[highlight.span.start..highlight.span.end]}"
  )
}

test "headings, comments and bullets aren't calculated" {
  expect last_line("## Week 2").content == :heading
  expect last_line("// 2 + 2").content == :prose
  expect highlighted("2 + 2 // or 5") == ["amount 2", "operator +", "amount 2", "comment // or 5"]
  expect highlighted(each("- tape $4", "* $4", "1. tape $4", "2) $4")) == ["amount $4"]
}

expect highlighted("van $40 +") == ["amount $40", "operator +"]

test "a label before : or = names the line" {
  expect highlighted("Truck hire: about $40") == ["label Truck hire", "amount $40"]
  expect last_line("Day 2 = $40").name == "Day 2"
  expect last_line("Note: call the landlord").name is none
  expect highlighted(each("2 + 2 =", "2 + 2 = 5")) == ["amount 2", "operator +", "amount 2"]
  expect highlighted("5 miles in km =") == ["amount 5 miles", "operator in km"]
  expect highlighted("Total:") == ["total Total"]
}

test "a name means the nearest line above that gave it, even a broken one" {
  expect last_line("a = 1\na = 2\nA").content == :calculation(:name(1, "a"))
  expect last_line("a = 1\na = 2 +\na").content == :calculation(:name(1, "a"))
  expect last_line("x = 1\nx =\nx").content == :calculation(:name(1, "x"))
  expect last_line("a = 1\na = a * 2").content is :calculation(:operation(:name(0, _), _, _))
  expect read_lines("b = a + 1\na = 1")[0].content == :mistake(:unknown_name("a"))
}

test "a section's total is named after its heading" {
  note = "# Packing\ntape: $4\ntotal\n# Summary"
  expect names_after(note).map(name => name.text) == ["tape", "Packing total"]
  expect last_line("{note}\npacking total").content == :calculation(:name(2, "Packing total"))
}

test "a typed total is recognized" {
  typed = each(
    "subtotal: $9",
    "Total $9",
    "Tape subtotal = $4 + $5",
    "Packing total $9",
    "total weight = 9 kg",
    "tape sub-total $9",
  )
  expect last_line("# Packing\n$4\n$5\n{typed}").total_kind == some(:of_lines(1))
  expect last_line(
    each("$9 in total", "tax on the total: $2", "tax on subtotal: $2", "lump sum $9")
  ).total_kind is none
}

test "a total of names covers no other lines, whether or not it's called a total" {
  names = "hire: $4\nfuel: $5"
  expect last_line("{names}\ntruck total = hire + fuel").total_kind == some(:of_names)
  expect last_line("{names}\nboth = hire + fuel").total_kind == some(:implied)
}

fn mentioned_by(text: Str) -> List<Size> {
  var scope = Scope()
  for number, above in ["van: $5", "van hire: $6", "fuel: $7", "subtotal"] {
    _ = read_line(above, number, edit scope)
  }

  scope.lines_mentioned(tokens_of(text))
}

test mentioned_by {
  "a week at (Van Hire)"  => [0, 1]
  "hire $5 // and fuel"   => []
  "fuel + 8% of subtotal" => [3, 2]
}

test "single lines" {
  expect_answers("""
    truck hire at 40 dollars a day for 3 days => $120
    420 miles at 10 mpg at $3.80 a gallon => $159.60
    $25 an hour for 8 hours a day for 5 days => $1,000
    2 coffees a day at $4 each for a week => $56
    0.1 + 0.2 - 0.3 => 0
    1 / 3 * 3 => 1
    -2^2 + 2^-1 => -3.5
    15% off $80 => $68
    $30 as a percentage of $120 => 25%
    $1,000 * 1.05^10 => ≈ $1,628.89
    $86 + 20% split 4 ways => $25.80
    12 ft by 10 ft in square meters => ≈ 11.15 m²
    1,000 sq ft at 350 sq ft per gallon rounded up => 3 gal
    5 miles + 3 hours => broken
    $5 + €5 => broken
    1 / (2 - 2) => broken
    9^9^9 => broken
    """)
}

test "more ways of putting it" {
  expect_answers("""
    rent: $1,825 monthly => $1,825/month
    rent per week => $420/week
    deposit is 2 months of rent => $3,650
    12 monthly payments of $50 => $600
    3 days at $40 => $120
    5 ft 10 in in cm => 177.8 cm
    1h30min at $20 an hour => $30
    split $120 between 3 => $40
    $20 off $100 => $80
    #1 priority $50 => $50
    Call Bob on 555-1234 by 1/8/27
    500-1000 => -500
    hotel: $90 => $90
    $12 at hotel => broken
    $1 200 => broken
    1h30 => broken
    """)
}

const vocabulary: List<Text> = [
  "\n", "\n", "\n", "# A", "a:", "b =", "a", "b", "x", "van", "0", "2", "1.5", "3,5", "½", "$",
  "$4", "€5", "8%", "days", "miles", "°C", "a day", "each", "+", "-", "*", "/", "^", "(", ")", "=",
  "//", "at", "for", "of", "off", "and", "in", "per", "as % of", "less", "half", "rounded", "split",
  "subtotal", "total", "grand total", "A total", "one", "way", "dozen", "a dozen", "and a quarter",
  "a week at", "to", "between", "from", "–", "k", "$4-9", "an hour", "(not counted)",
]

test "any jumble of known words has a row for each line, with its highlights in order" (
  picks: List<(u8, Bool)>,
) {
  var note = "a: $3\nb = 2 days\n"
  for (pick, is_spaced) in picks {
    note += vocabulary[pick % vocabulary.size] + if is_spaced { " " } else { "" }
  }

  rows = calculate(note)
  expect rows.map(row => row.line.text).join("\n") == note
  for row in rows {
    edges = row.line.highlights.flat_map(highlight => [highlight.span.start, highlight.span.end])
    expect edges == edges.sorted() and edges.all(edge => edge <= row.line.text.size)
  }
}
