import ../scope { Name }
import ../tokens/tokens { tokenize }

fn understood(line: Str, is_equation: Bool = false) -> Text {
  var scope = Scope()
  for at, text in ["truck", "hotel", "rate"] { scope.define(Name { text, line: at }) }
  find(tokenize(line), scope, is_equation)?.formula.text() else "prose"
}

test "the arithmetic is found among ordinary words" {
  expect understood("truck hire at 40 dollars a day for 3 days") == "$40/day for 3 days"
  expect understood("3 movers at about $25 an hour for 4 hours") == "3 at $25/hour for 4 hours"
  expect understood("2 rooms for 3 nights at $90 a night") == "2 × 3 nights at $90/night"
  expect understood("motel 3 nights, $90 a night") == "3 nights at $90/night"
  expect understood(each("2 pizzas $15 each", "2 pizzas - $15 each", "2 bags of ice, $15 each"))
    == "2 at $15 each"
  expect understood("a rug 12 ft by 10 ft") == "12 ft × 10 ft"
  expect understood("$80 jacket with 20% off") == "$80 − 20%"
  expect understood("20% off a jacket that was $80") == "20% off $80"
  expect understood("€200 at rate") == "€200 at rate"
  expect understood(each("van $120 + fuel $50", "$120 van + fuel at $50", "van $120 and fuel $50"))
    == "$120 + $50"
}

test "a number that's beside the point is left out" {
  expect understood(each("3 boxes for $12", "Flat 4 key $12", "$12 for 3 days", "$12 lunch at 1"))
    == "$12"
  expect understood(each("$12 (3 at $4 each)", "$12 at the hotel", "pay $12 by 5")) == "$12"
  expect understood("total for 3 days") == "total"
}

test "a sentence with no calculation is prose" {
  expect understood(each("Book the truck and hotel", "one of us drives", "yes/no + maybe (later"))
    == "prose"
  expect understood(each("Flat 4 has 2 bedrooms", "Keys on March 3, 2027 at 9 am", "")) == "prose"
}

test "a dash is a minus only where it looks like one" {
  expect understood(each("Van - $120", "Van-$120", "$120 - booked online", "2 vans - $120"))
    == "$120"
  expect understood(each("refund -$20", "less $20", "-$20")) == "−$20"
  expect understood("$100 deposit - $20") == "$100 − $20"
  expect understood("3 * -2") == "3 × (−2)"
  expect understood("budgt - $20", is_equation: true) fails :unknown_name("budgt")
  expect understood(each("budgt - truck", "truck - budgt")) fails :unknown_name("budgt")
}

test "brackets group, or hold a remark" {
  expect understood("2(3 + 4)") == "2 × (3 + 4)"
  expect understood("((1 + 2)) km") == "1 + 2 in kilometers"
  expect understood("3 days (Fri to Sun) at $40 a day :)") == "3 days at $40/day"
}

test "a calculation that's incomplete is a mistake, and not a guess" {
  expect understood(each("trcuk * 2", "2 + trcuk", "1 + trcuk + 3")) fails :unknown_name("trcuk")
  expect understood("sqrt(16)") fails :unknown_name("sqrt")
  expect understood(each("5 +", "5 + * 2", "(5 +) * 2")) fails :unfinished("+")
  expect understood("", is_equation: true) fails :unfinished("=")
  expect understood(each("(2 + 3 * 4", "2 + 3) * 4")) fails :unmatched_bracket
  expect understood(
    each("$40 or $50", "$80 with 20% off, $5", "5 miles 3 hours")
  ) fails :unrelated_amounts
  expect understood("bread 3,50") fails :bad_number("3,50")
  expect understood("1 + ".repeat(300) + "1") fails :too_long
}
