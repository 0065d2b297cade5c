import random
import ../helpers { answer_of, answers, budgeted_move, ending, note_of }
import ./explaining { left_out }
import ./sheet { calculate }

fn shown(lines: Str) -> Text { answers(note_of(lines)).join("; ") }

test "a budget has its answer and its name, and no total adds it or says that it skips it" {
  expect answers(budgeted_move) == [
    "", "$3,000", "", "$120", "$150–$200", "$270–$320", "", "$500", "$500", "$770–$820",
    "$2,180–$2,230",
  ]

  expect calculate(budgeted_move).all(row => left_out(row).is_empty())
}

test shown {
  "box price: $2 NC; 24 * box price; tape $12; total"                    => "$2; $48; $12; $60"
  "Allied $900 (Not Counted) // too dear; Mayflower $650; total"         => "$900; $650; $650"
  "budget NC: $3000; van $120; total; budget - total"                    => "$3,000; $120; $120; $2,880"
  "# Extras NC; piano $200 // NC; tape $5 not counted; total"            => "; $200; $5; $205"
  "van $120; insurance $45 NC; fuel $80; subtotal; subtotal + 8%; total" =>
    "$120; $45; $80; $200; $216; $216"
}

test "a marked line has no say in a total's units" {
  expect ending("ferry €50 NC; tolls $20; total") == "$20"
  expect ending("budget $3000 NC; highway 200 miles; back roads 220 miles; total") == "420 mi"
  expect ending("rate: $2 a mile NC; 200 miles; 220 miles; total at rate") == "$840"
}

test "a total with only a marked line above it has nothing to add" {
  total = each("total", "subtotal", "grand total", "total in dollars")
  expect calculate(note_of("piano $200 NC; {total}"))[1].outcome == :broken(:nothing_to_total)
}

test "a total leaves out a marked line that its own line names" {
  rows = calculate(note_of("budget: $3000 NC; van $120; budget - total"))
  expect rows[2].trail.skipped.is_empty()
  expect ending("budget: $3000 NC; van $120; budget - total") == "$2,880"
}

test "a marked line takes no line's place, and takes no discount away" {
  expect ending("sofa: $800; sofa + 8% NC; total") == "$800"
  expect ending("sofa: $800; sofa + 8% NC; sofa + 10%; total") == "$880"
  expect ending("$100; subtotal; subtotal + 8% NC; subtotal + 9%; total") == "$109"
  expect ending("sofa: $800; coupon: $50; less coupon NC; total") == "$850"
  expect ending("sofa $800; $50 off NC; total") == "$800"
}

test "a cost that's worked out from a marked line is still a cost" {
  (lines, due) = each(
    ("2 * piano", "$520"),
    ("piano", "$320"),
    ("both = van + piano", "$320"),
    ("piano + 8%; piano + 10%", "$556"),
    ("insured: van + 10% NC; insured + $5", "$137"),
    ("coupon: $50 NC; van - coupon", "$70"),
  )
  expect ending("piano: $200 NC; van: $120; {lines}; total") == due
}

test "a line that only names a marked total is a cost, if that total would have been one" {
  quotes = "# Quotes; Allied total: $900 NC; Mayflower total: $650 NC"
  expect shown("{quotes}; # Move; movers: Mayflower total; van $120; total; grand total")
    == "; $900; $650; ; $650; $120; $770; $770"
  expect ending("$100; subtotal; insured: subtotal + $45 NC; insured; total") == "$145"
  expect ending("van: $120; piano: $200 NC; both = van + piano NC; both; total") == "$320"
}

test "what's built on a marked total never counts its lines twice" {
  total = each("both = van + fuel", "both: subtotal")
  (use, due) = each(("both", "$200"), ("both / 2", "$200"), ("both + 10%", "$220"))
  expect ending("van: $120; fuel: $80; {total} NC; {use}; total") == due
  expect ending("$120; $80; subtotal: $190; taxed: subtotal + 8% NC; taxed; total") == "broken"
}

test "a total says that it skips what's reworked from a marked total, as it does from any" {
  rows = calculate(note_of("quote total: $900 NC; quote total / 2; van $120; total"))
  expect answer_of(rows[3]) == "$120" and left_out(rows[3]).map(skip => skip.line) == [1]
}

test "a marked total is still where the next subtotal begins, and what “subtotal” means" {
  total = each("subtotal", "subtotal: $100")
  expect shown("$100; {total} NC; 10% of subtotal; $5; subtotal; total")
    == "$100; $100; $10; $5; $15; $115"
}

test "no total waits for a marked line that's broken, though a line that names it does" {
  slip = each("$3000 +", "$3,00", "$3000 / 0")
  expect shown("budget: {slip} NC; van $120; subtotal; total; grand total; budget - total")
    == "broken; $120; $120; $120; $120; waiting"
}

test "a subtotal waits for a marked line that may be a total, and a section's total doesn't" {
  lines = each("quote total: $9?00", "quote total $9?00", "quote total: size at $40 a day")
  note = "size = 2?6 ft; # A; $100; {lines} NC; $5; subtotal; total"
  expect shown(note.replace("?", "")).ends_with("$5; $5; $105")
  expect shown(note.replace("?", ",")).ends_with("$5; waiting; $105")
}

test "a subtotal doesn't wait for a marked line that only uses a total" {
  use = each("budget - total", "budget - total +", "total / 2 +")
  expect ending("budget: $3000 NC; $5 +; total; left: {use} NC; $7; subtotal") == "$7"
}

test "a typed total is compared with its lines without a marked one" {
  lines = "van $120; insurance $45 NC; fuel $80; subtotal: IT; subtotal + 8%; total"
  expect shown(lines.replace("IT", "$200")) == "$120; $45; $80; $200; $216; $216"
  expect ending(lines.replace("IT", "$245")) == "broken"
}

test "a typed total with only a marked line above it is a cost" {
  expect ending("Allied $900 NC; movers total: $650; $5; total") == "$655"
  expect ending("Allied $900 NC; movers total: $900; $5; total") == "$905"
  expect ending("# A; $100; # B; grand total NC; movers total: $70; grand total") == "$170"
}

test "a typed total repeats an earlier section without its marked lines" {
  expect ending("# Truck; $120; piano $200 NC; # Summary; Truck total: $120; grand total") == "$120"
}

test "typed totals in a row share out their lines, wherever a marked one comes" {
  marked = each("piano $200 NC", "piano $2,00 NC", "quote total: $150 NC", "subtotal: $40 NC")
  lines: List<Text> = ["$200; $40; $150", "a total: $200", "b total: $40", "c total: $150"]
  for at in 0..=lines.size {
    note = (lines[..at] + [marked] + lines[at..]).join("; ")
    expect (note, ending("{note}; total")) == (note, "$390")
  }
}

test "marking one typed total of a row doesn't make costs of the others, whatever its figure" {
  costs = each("$120; $80; $40; $150", "$120; $80; $40; $150; subtotal")
  (marked, figure) = (each(0..3), each("$200", "$40", "$150", "$999"))
  var row: List<Text> = ["a total: $200", "b total: $40", "c total: $150"]
  row[marked] = "{row[marked].cut(':').0}: {figure} NC"
  expect ending("{costs}; {row.join("; ")}; total") == "$390"
  expect ending("{costs}; {row.join("; ")}; movers total: $600; total") == "$990"
}

test "a quote that's typed as a total is a cost, after one that was turned down" {
  expect ending("van $120; Allied total: $900 NC; Mayflower total: $650; total") == "$770"
}

test "a marked line that totals part of a row ends it, and leaves it in doubt while it's broken" {
  row = "$200; $40; $150; a total: $200; b total: $40; total / 2? NC; c total: $150; total"
  expect ending(row.replace("?", "")) == ending(row.replace("? NC", ""))
  expect ending(row.replace("?", " +")) == "waiting"

  named = "hire: $20; $40; a total: $20 NC; total / 2? NC; b total = 2 * hire; total"
  expect ending(named.replace("?", "")) == "$100"
  expect ending(named.replace("?", " +")) == "waiting"
}

test "no typed total repeats a marked one, or goes by its figure" {
  figure = each("$200", "$40", "$900")
  expect ending("quote total: {figure} NC; quote total: $200; total") == "$200"
  expect ending("$120; $80; Allied total: {figure} NC; truck total: $200; total") == "$200"
  expect ending("$200; $40; a total: $200; b total: $200; c total: {figure} NC; total") == "$440"
}

test "a marked total still parts the costs above it from those of the next typed totals" {
  total = each("old total: $50", "old total: $9", "subtotal")
  expect ending("$50; {total} NC; $200; $40; subtotal; a total: $200; b total: $40; total")
    == "$290"
}

test "a total that the page works out can still be repeated, though it's marked" {
  expect ending("$120; $80; Truck subtotal NC; $40; subtotal; Truck total: $200; total") == "$240"
}

// A marked line that nothing names. Its figure is where the ? is.
const asides: List<Text> = [
  "piano ?", "spare: ?", "? off", "hire + ?", "hire - ?", "? a day", "spare voucher: ?",
]

const marked_totals: List<Text> = [
  "quote total: ?",
  "quote total ?",
  "van total: ?",
  "spare total = hire + ?",
  "total / 2 + ?",
]

// The amounts are chosen so that typed totals often match.
const jottings: List<Text> = [
  "# Truck", "# Summary", "$20", "$20", "$40", "hire: $20", "hire + $20", "hire", "20 miles", "",
  "subtotal", "total", "grand total", "total / 2", "subtotal + $20", "10% of subtotal",
  "Truck total: $20", "van total: $20", "a total: $20", "b total: $20", "move total: $40",
  "move total: $60", "subtotal: $20", "Total $40", "move total + 10%", "a total + $20",
  "coupon: $20", "less coupon", "both = hire + hire", "c total = 2 * hire", "$20 +", "$20-$40",
]

fn jotted(edit rng: random.Rng) -> List<Text> {
  ["hire: $20"] + List.filled_by(9, _ => jottings[rng.below(jottings.size)]) + ["grand total"]
}

// What the margin says beside some lines, when a marked one is put in among them.
fn margin_around(marked: Str, at: Size, lines: [Text]) -> List<(Text, Size)> {
  note = (lines[..at] + [note_of(marked)] + lines[at..]).join("\n")
  var margin = List<(Text, Size)>()
  for number, row in calculate(note) {
    if number != at { margin.push((answer_of(row), left_out(row).size)) }
  }

  margin
}

test "a marked cost that nothing names might as well be a blank line" {
  set_time_limit(120s)
  var rng = random.new(each(1, 2, 3))
  for _ in 0..1000 {
    (lines, at) = (jotted(edit rng), 1 + rng.below(10))
    marked = asides[rng.below(asides.size)].replace("?", ["$20", "€40", "$2,0"][rng.below(3)])
    expect (lines, at, margin_around("{marked} NC", at, lines))
      == (lines, at, margin_around("", at, lines))
  }
}

test "changing the figure on a marked total that nothing names changes no other answer" {
  set_time_limit(120s)
  var rng = random.new(each(1, 2, 3))
  for _ in 0..500 {
    (lines, at) = (jotted(edit rng), 1 + rng.below(10))
    marked = "{marked_totals[rng.below(marked_totals.size)]} NC"
    due = margin_around(marked.replace("?", "$999"), at, lines)
    for figure in ["$20", "$40", "$20 to $40"] {
      expect (lines, at, marked, margin_around(marked.replace("?", figure), at, lines))
        == (lines, at, marked, due)
    }
  }
}
