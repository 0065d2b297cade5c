import ../helpers { answers, budgeted_move, last_answer }
import ./explaining { left_out }
import ./sheet { calculate }

// A semicolon parts the lines, and NC stands for the mark.
fn note_of(lines: Str) -> Text { lines.replace("; ", "\n").replace("NC", "(not counted)") }
fn shown(lines: Str) -> Text { answers(note_of(lines)).join("; ") }
fn ending(lines: Str) -> Text { last_answer(note_of(lines)) }

test "a budget has its answer and its name, and no total adds it or says that it skips it" {
  expect answers(budgeted_move) == [
    "", "$3,000", "", "$120", "$150–$200", "$270–$320", "", "$500", "$500", "$770–$820",
    "$2,180–$2,230",
  ]

  expect calculate(budgeted_move).all(row => left_out(row).is_empty())
}

test shown {
  "box price: $2 NC; 24 * box price; tape $12; total"                    => "$2; $48; $12; $60"
  "Allied $900 (Not Counted) // too dear; Mayflower $650; total"         => "$900; $650; $650"
  "budget NC: $3000; van $120; total; budget - total"                    => "$3,000; $120; $120; $2,880"
  "# Extras NC; piano $200 // NC; tape $5 not counted; total"            => "; $200; $5; $205"
  "van $120; insurance $45 NC; fuel $80; subtotal; subtotal + 8%; total" =>
    "$120; $45; $80; $200; $216; $216"
}

test "a marked line has no say in a total's units" {
  expect ending("ferry €50 NC; tolls $20; total") == "$20"
  expect ending("budget $3000 NC; highway 200 miles; back roads 220 miles; total") == "420 mi"
  expect ending("rate: $2 a mile NC; 200 miles; 220 miles; total at rate") == "$840"
}

test "a total with only a marked line above it has nothing to add" {
  total = each("total", "subtotal", "grand total", "total in dollars")
  expect calculate(note_of("piano $200 NC; {total}"))[1].outcome == :broken(:nothing_to_total)
}

test "a total leaves out a marked line that its own line names" {
  rows = calculate(note_of("budget: $3000 NC; van $120; budget - total"))
  expect rows[2].trail.skipped.is_empty()
  expect ending("budget: $3000 NC; van $120; budget - total") == "$2,880"
}

test "a marked line takes no line's place, and takes no discount away" {
  expect ending("sofa: $800; sofa + 8% NC; total") == "$800"
  expect ending("sofa: $800; sofa + 8% NC; sofa + 10%; total") == "$880"
  expect ending("$100; subtotal; subtotal + 8% NC; subtotal + 9%; total") == "$109"
  expect ending("sofa: $800; coupon: $50; less coupon NC; total") == "$850"
  expect ending("sofa $800; $50 off NC; total") == "$800"
}

test "a cost that's worked out from a marked line is still a cost" {
  (lines, due) = each(
    ("2 * piano", "$520"),
    ("piano", "$320"),
    ("both = van + piano", "$320"),
    ("piano + 8%; piano + 10%", "$556"),
    ("insured: van + 10% NC; insured + $5", "$137"),
    ("coupon: $50 NC; van - coupon", "$70"),
  )
  expect ending("piano: $200 NC; van: $120; {lines}; total") == due
}

test "a marked total is still where the next subtotal begins, and what “subtotal” means" {
  total = each("subtotal", "subtotal: $100")
  expect shown("$100; {total} NC; 10% of subtotal; $5; subtotal; total")
    == "$100; $100; $10; $5; $15; $115"
}

test "no total waits for a marked line that's broken, though a line that names it does" {
  slip = each("$3000 +", "$3,00", "$3000 / 0")
  expect shown("budget: {slip} NC; van $120; subtotal; total; grand total; budget - total")
    == "broken; $120; $120; $120; $120; waiting"
}
