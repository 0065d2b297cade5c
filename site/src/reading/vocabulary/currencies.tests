import ../../helpers { expect_answers, last_answer }
import ../../sheet/explaining { trouble_with }
import ../../sheet/sheet { calculate }

test "different dollars aren't added" {
  expect_answers("""
    $50 CAD + $20 USD => broken
    C$50 + $20 => broken
    $50 AUD + $20 NZD => broken
    $50 CAD + 20 CAD + CAD $5 => C$75
    $50 CAD at 0.75 USD per CAD => $37.50
    $50 USD + $20 => $70
    """)
  expect_answers("""
    hotel $50 CAD => C$50
    lunch $20 => $20
    total => broken
    total in CAD => C$50
    """)
}

table Currency | code: Str | sign: Str {
  american     | "USD"     | "$"
  canadian     | "CAD"     | "C$"
  australian   | "AUD"     | "A$"
  new_zealand  | "NZD"     | "NZ$"
  mexican      | "MXN"     | "MX$"
  euro         | "EUR"     | "€"
  sterling     | "GBP"     | "£"
}

// Each is 50 of a currency.
const ways: List<Text> = [
  "SIGN50", "50 SIGN", "50 CODE", "CODE 50", "$50 CODE", "$50CODE", "CODE $50", "CODE$50",
  "50$ CODE", "50 dollars CODE", "fifty dollars CODE", "$0.05k CODE",
  "SIGN50 CODE", "CODE SIGN50", "CODE $50 CODE", "CODE $50 dollars", "$25 CODE a day for 2 days",
  "$25 a day CODE for 2 days", "CODE 25 dollars a day for 2 days",
]

fn Currency.fifty(self, way: Str) -> Text { way.replace("SIGN", @sign).replace("CODE", @code) }

test "however a currency is written, the margin shows it, and it's added only to its own kind" {
  currency = Currency.all[each(0..Currency.all.size)]
  for way in ways {
    fifty = currency.fifty(way)
    expect (fifty, last_answer("hotel {fifty}")) == (fifty, "{currency.sign}50")

    for other in Currency.all {
      due = if other == currency { "{currency.sign}70" } else { "broken" }
      for note in ["{fifty} + 20 {other.code}", "{fifty}\n{other.sign}20\ntotal"] {
        expect (note, last_answer(note)) == (note, due)
      }
    }
  }
}

test "a code is never ignored beside money of another currency" {
  line = each("€50 CAD", "CAD €50", "C$50 USD", "USD $50 CAD", "50 USD CAD", "CAD fifty dollars")
  expect last_answer(line) == "broken"
}

test last_answer {
  "Plan C $50"          => "$50"
  "a $50 coupon"        => "$50"
  "US$50"               => "$50"
  "CA$50 + c$5"         => "C$55"
  "AU$50"               => "A$50"
  "CAD software $50"    => "$50"
  "$90 CAD 3 nights"    => "C$90"
  "refund CAD -$50"     => "-C$50"
  "50 CAD $37"          => "broken"
  "C$50pp"              => "broken"
  "5000 cents CAD"      => "C$50"
  "5000 cents USD"      => "5,000 cents"
  "$50 in CAD"          => "broken"
  "$50 CAD off"         => "-C$50"
  "cad = 2\nCAD $50"    => "C$50"
  "$2 at $1.35 CAD/USD" => "C$2.70"
}

test "dollars that the page doesn't know aren't added to US dollars" {
  expect_answers("""
    hotel HK$900 => broken
    van $120 => $120
    total => waiting
    """)
  expect last_answer(each("R$50", "S$900", "$900 SGD", "SGD $900", "90 cents SGD")) == "broken"
}

test "letters that the page knows, and capitals that are no currency's, leave a price as it is" {
  expect_answers("""
    US$900 => $900
    USD$900 => $900
    $900 USD => $900
    C$900 => C$900
    van $120 AAA => $120
    TV $400 => $400
    van$120 => $120
    mop $12 => $12
    3 X$40 => $120
    5K$ => $5,000
    900 SGD at $0.75 per SGD => $675
    ask about HK$ cash
    """)
}

fn expect_unknown_currency(price: Str) {
  for line in ["_", "hotel: _", "hotel (Ibis) - _", "less the _", "$5 + _", "2 nights at _"] {
    note = "{line.replace("_", price)}\nvan $120\ntotal"
    rows = calculate(note)
    expect (note, trouble_with(rows[0])?.brief, rows[2].outcome)
      == (note, "unknown currency", :waiting(0))
  }
}

type Letters = List<u8> where 1 <= it.size <= 4

test "no capitals before a dollar sign leave it US dollars, unless they say so" (picks: Letters) {
  letters = picks.map(pick => "{Char('A' + pick % 26)}").join("")
  if letters is "US" | "C" | "CA" | "A" | "AU" | "NZ" | "MX" { return }
  if coded(letters.lower_ascii()) is not none { return }

  for way in ["_$900", "_$ 900", "-_$900", "900 _$", "_$400-$600", "$400-_$600", "room-_$9k"] {
    if way == "900 _$" and letters is "K" | "X" { continue }
    expect_unknown_currency(way.replace("_", letters))
  }
}

test "however an unknown code stands beside dollars, they're never added to US dollars" {
  code = each("SGD", "HKD", "BRL", "TWD", "CHF", "CNY", "ARS", "AED", "ZWG")
  for way in ways + ["CODE -$50", "$40-$50 CODE", "$40-50CODE", "$40 CODE to $50", "C$50 CODE"] {
    if way.contains("SIGN") or not (way.contains("$") or way.contains("dollars")) { continue }
    expect_unknown_currency(way.replace("CODE", code))
  }
}
