import ../../amounts/writing { amount_text }
import ../../helpers { expect_answers, last_answer }
import ../tokens/tokens { tokenize }

// The amount that a line begins with, and then what's left of the line.
fn amount(line: Str) -> Text {
  found = tokenize(line)
  phrase = read_amount(found, 0, _ => false) else return "none"
  rest = found.get(phrase.next) else return amount_text(phrase.value)
  "{amount_text(phrase.value)} | {line[rest.span.start..]}"
}

test "numbers" {
  expect amount("1,234,567.5") == "1,234,567.5"
  expect amount("2.5k") == "2,500"
  expect amount("two dozen eggs") == "24 | eggs"
  expect amount(each("3,50", "0,125", "1,2345", "1.2.3", "1.000,50")) == "none"
}

test "fractions" {
  expect amount(each("1 1/2 cups", "1½ cups", "3/2 cups")) == "1.5 cups"
  expect amount("1/2") == "1 | /2"
  expect amount("$120/3 days") == "$120 | /3 days"
}

test "money" {
  expect amount(each("$40", "40$", "40 Dollars", "USD 40", "$40 dollars")) == "$40"
  expect amount("€1.2m") == "€1,200,000"
  expect amount("$100 / $4") == "$100 | / $4"
  expect amount("4 $80") == "4 | $80"
}

test "units" {
  expect amount(each("20 square meters", "20 m²", "20m2")) == "20 m²"
  expect amount(each("70°F", "70 degrees F")) == "70°F"
  expect amount("12 in to cm") == "12 in | to cm"
  expect amount("5 in the van") == "5 | in the van"
}

test "rates" {
  expect amount("40 dollars a day for 3 days") == "$40/day | for 3 days"
  expect amount(each("$3 each", "$3 a box", "$3 per box", "$3/box")) == "$3 each"
  expect amount(each("3 times a week", "3 runs per week", "3 long runs a week")) == "3/week"
  expect amount("60mph") == "60 mi/hour"
  expect amount("$90 / peple") == "$90 | / peple"
}

test "a caret straight after a unit raises the unit, and not its number" {
  expect_answers("""
    20 m^2 => 20 m²
    20 m^2 at $30 per m^2 => $600
    400 sq ft in m^2 => 37.161216 m²
    9.8 m/s^2 => 9.8 m/s²
    (20 m)^2 => 400 m²
    20 m ^ 2 => 400 m²
    $1,000 * 105%^2 => $1,102.50
    """)
}

test "a length with a caret is the same as one with a raised digit, wherever it is" {
  (caret, raised) = each(("^2", "²"), ("^3", "³"))
  line = each("7 _", "7_ + 2_", "$3/_", "7 _ at $3 per _", "7 _ in _ * $3", "7 _\ntotal in _")
  for unit in Unit.all.filter(unit => unit.kind == :length) {
    due = last_answer(line.replace("_", "{unit.one}{raised}"))
    expect due != "broken" and last_answer(line.replace("_", "{unit.one}{caret}")) == due
  }
}

test "a price can be for several of a unit" {
  expect_answers("""
    500 g at $2 per 100 g => $10
    1 kg at $2/100g => $20
    $50 per 100 miles for 420 miles => $210
    600 km at 8 L/100km at €1.80 a liter => €86.40
    $20 every 2 weeks for 8 weeks => $80
    $900 * 12 days/30 days => $360
    $900 * 12 days/100 days => $108
    """)
}

test "a price for several of any unit is the same as that price for one" {
  line = each("300 U at _", "_ for 300 U", "300 U, _", "$5 + 300 U x _", "300 U at _ a day")
  way = each("$200 per 100 U", "$6 every 3 U", "$200/100 U", "20 dollars per ten U")
  for unit in Unit.all.filter(unit => unit.kind is :length | :area | :volume | :mass | :energy) {
    name = if unit == :inch { "inches" } else { unit.many }
    due = last_answer(line.replace("_", "$2 per U").replace("U", name))
    several = line.replace("_", way).replace("U", name)
    expect (several, last_answer(several)) == (several, due)
  }
}
