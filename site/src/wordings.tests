// Notes that use several rules at once, read as the margin shows them.
import ./helpers { answer_of, note_of }
import ./sheet/explaining { left_out, trouble_with }
import ./sheet/sheet { Row, calculate }

fn shown(row: Row) -> Text {
  if trouble_with(row) is some(trouble) { return trouble.brief }
  skips = left_out(row).size
  if skips == 0 { answer_of(row) } else { "{answer_of(row)} skips {skips}" }
}

fn margin_of(lines: Str) -> Text { calculate(note_of(lines)).map(shown).join("; ") }

test "a date, ranges, a tax, a deduction and a name that's also a unit share a note" {
  expect margin_of("""
    nights: 2 (not counted)
    hotel (Ibis) Jan 3-5 - 2 nights at $80-$100 a night with tax at 10%
    less the $20-$30 voucher
    total
    total / nights
    """)
    == "2; $176–$220; -$30 to -$20; $146–$200; $73–$100"
}

test "a marked line is read as any other, and no total says that it skips it" {
  expect margin_of("""
    sofa $800 with tax at 8% (not counted)
    less the $200 deposit (not counted)
    hotel HK$900 (not counted)
    van (U-Haul) - $120
    total
    """)
    == "$864; -$200; unknown currency; $120; $120"
}

test "a typed total can have a deduction among its lines" {
  lines = "van $120; fuel $80; less the $50 deposit; truck total: $150; truck total + 10%; total"
  expect margin_of(lines) == "$120; $80; -$50; $150; $165; $165 skips 1"
}

test "typed totals in a row share out a range, even if one of them is marked" {
  (packing, skips) = each(("packing total: $40", 3), ("packing total: $55 (not counted)", 2))
  row = "truck total: $100-$200; {packing}; cleaning total: $150"
  expect margin_of("$100-$200; $40; $150; {row}; total").ends_with("; $290–$390 skips {skips}")
}

test "a subtotal and the total after it both skip a coupon that was deducted" {
  expect margin_of("""
    coupon: $50
    sofa $800 with tax at 10%
    less the coupon
    subtotal
    tip: 10% of subtotal
    total
    """)
    == "$50; $880; -$50; $830 skips 1; $83; $913 skips 1"
}

test margin_of {
  "March 3, 2027 van at 9 am - $120"          => "$120"
  "call 555-123-4567 at 10:30, deposit $50"   => "$50"
  "hotel Jan 30-Feb 2 - €300 plus tax at 10%" => "€330"
  "house $400k-1.2m"                          => "$400,000–$1,200,000"
  "house $1.5m + $200k"                       => "$1,700,000"
}

test "a true minus sign and an em dash are punctuation after a word, and neither joins a range" {
  expect margin_of("van \u{2212} $120; $20\u{2212}$30") == "$120; -$10"
  expect margin_of("van \u{2014} $120; $20\u{2014}$30") == "$120; which amount?"
}

test "either sign divides by a name that's also a unit, and “per” makes a rate" {
  expect margin_of("hours = 4; crew: $300-$500; crew / hours; crew ÷ hours; crew per hour")
    == "4; $300–$500; $75–$125; $75–$125; $300–$500/hour"
}
