import ../sheet/sheet { calculate }
import ./range { Range }
import ./unit { Unit }

fn written(count: Str, measure: Measure = Measure {}) -> Text {
  written_range(count, count, measure)
}

fn written_range(low: Str, high: Str, measure: Measure) -> Text {
  ends = [low, high].map(end => Number.parse(end) else panic("not a number"))
  amount_text(Quantity(Range.between(ends[0], ends[1]), measure))
}

test "money has its sign first, and cents only if it needs them" {
  dollars = Measure(:dollar)
  expect written("1200", measure: dollars) == "$1,200"
  expect written("-4.5", measure: dollars) == "-$4.50"
  expect written("0", measure: dollars) == "$0"
  expect written("3.899", measure: dollars.per(Measure(:gallon))) == "$3.899/gal"
  expect written("3", measure: dollars.per(Measure(:item))) == "$3 each"
}

test "a rounded amount says so, and is never rounded to nothing" {
  expect written("1.005", measure: Measure(:dollar)) == "≈ $1.01"
  expect written("0.0004", measure: Measure(:dollar)) == "$0.0004"
  expect written("0.33333333") == "≈ 0.3333"
  expect written("999.99999999") == "≈ 1,000"
  expect written("-0.00000001234") == "≈ -0.0000000123"
  expect written("1.609344", measure: Measure(:kilometer)) == "1.609344 km"
}

test "a very long number has an exponent" {
  expect written("25{"0".repeat(30)}") == "2.5 × 10^31"
  expect written("0.{"0".repeat(30)}123456") == "≈ 1.2346 × 10^-31"
}

test "other units follow the number" {
  expect written("1", measure: Measure(:day)) == "1 day"
  expect written("1.5", measure: Measure(:day)) == "1.5 days"
  expect written("120", measure: Measure(:foot, power: 2)) == "120 ft²"
  expect written("8.25", measure: Measure(:percent)) == "8.25%"
}

test "a range has its low end first, and other units than money only once" {
  dollars = Measure(:dollar)
  expect written_range("400", "600", dollars) == "$400–$600"
  expect written_range("3.5", "4", dollars.per(Measure(:gallon))) == "$3.50–$4/gal"
  expect written_range("3", "4", Measure(:hour)) == "3–4 hours"
  expect written_range("10", "15", Measure(:percent)) == "10–15%"
  expect written_range("-56", "184", dollars) == "-$56 to $184"
  expect written_range("-50", "-20", dollars) == "-$50 to -$20"
  expect written_range("-5", "5", Measure(:celsius)) == "-5 to 5°C"
}

test "one ≈ says that either end was rounded" {
  dollars = Measure(:dollar)
  expect written_range("25", "33.333", dollars) == "≈ $25–$33.33"
  expect written_range("25.001", "33", dollars) == "≈ $25.00–$33"
  expect written_range("25.5", "25.501", dollars) == "≈ $25.50"
}

expect measure_name(Measure(:mile).per(Measure(:hour))) == "miles per hour"

test "what's written without ≈ reads back as the same number" (top: i32, bottom: u16) {
  count = Number(top).over(Number(bottom)) else return
  text = amount_text(Quantity { size: Range(count) })
  expect (Number.parse(text.replace("≈ ", "").replace(",", "")) == count)
    == not text.starts_with("≈")
}

test "a rounded amount keeps its cents, or at least three digits" (
  top: u16,
  bottom: u16,
  unit: Unit,
) {
  count = Number(Int(top) + 1).over(Number(Int(bottom) + 1)) else panic("that isn't zero")
  figure = figure_for(count, Measure(unit))
  shown = Number.parse(figure.text.replace(",", "")) else panic("a figure is a number")
  error = shown.plus(count.negated()).magnitude()
  expect figure.is_exact == (shown == count) and shown != Number(0)
  expect not (if unit.is_currency() { Number(1) } else { count }).is_below(error.times(Number(200)))
}

test "an exact answer that's typed back in is the same amount, in the same units" {
  count = Number.parse(each("1", "-1234.5")) else panic("that's a number")
  for unit in Unit.all.filter(unit => unit != :item) {
    var measures: List<Measure> = [
      Measure(unit),
      Measure(unit).per(Measure(:day)),
      Measure(:euro).per(Measure(unit)),
    ]
    if unit.kind == :length {
      measures.extend([Measure(unit, power: 2), Measure(unit, power: 3)])
    }

    for measure in measures {
      amount = Quantity(Range(count), measure)
      text = amount_text(amount)
      expect (text, calculate(text)[0].input(0)?.answer.quantity) == (text, some(amount))
    }
  }
}
