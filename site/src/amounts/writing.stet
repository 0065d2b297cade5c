// Writes an amount as a person would. This is the only place where one is rounded unasked.
import ./figure { Figure, fixed, scientific, trimmed }
import ./measure { Measure, Term }
import ./number { Number }
import ./quantity { Quantity }

// A number that's further from 1 than this many powers of ten is written with an exponent.
const max_zeros = 20

pub fn amount_text(quantity: Quantity) -> Text {
  // All that's written is a figure that shows each end of the count, the low one first, with its
  // sign and its units, and a ≈ if either is rounded. Ends that would read alike are written once.
  claim any low: Figure {
    any high: Figure {
      (count, measure) = (quantity.count(), quantity.measure)
      about = if low.is_exact and high.is_exact { "" } else { "≈ " }
      low_sign = if count.low.top() < 0 { "-" } else { "" }
      high_sign = if count.high().top() < 0 { "-" } else { "" }
      joint = if count.low.top() < 0 { " to " } else { "–" }
      last = "{high_sign}{with_units(high.written(), measure)}"
      low.shows(count.low.magnitude())
        and high.shows(count.high().magnitude())
        and if low_sign == high_sign and low.written() == high.written() {
          result == "{about}{last}"
        } else {
          result == "{about}{low_sign}{currency_sign(measure)}{low.written()}{joint}{last}"
        }
    }
  }

  (count, measure) = (quantity.count(), quantity.measure)
  high = figure_for(count.high().magnitude(), measure)
  low = if count.is_single() { high } else { figure_for(count.low.magnitude(), measure) }
  about = if low.is_exact and high.is_exact { "" } else { "≈ " }
  last = "{sign_of(count.high())}{with_units(high.written(), measure)}"
  if sign_of(count.low) == sign_of(count.high()) and low.written() == high.written() {
    return "{about}{last}"
  }

  joint = if count.low.is_negative() { " to " } else { "–" }
  "{about}{sign_of(count.low)}{currency_sign(measure)}{low.written()}{joint}{last}"
}

fn sign_of(count: Number) -> Str {
  if count.is_negative() { "-" } else { "" }
}

// What goes before each figure of an amount, as "$" does.
fn currency_sign(measure: Measure) -> Text {
  [only] = measure.terms.filter(term => term.power > 0) else return ""
  if only.power == 1 and only.unit.is_currency() { only.unit.one } else { "" }
}

// Names what a measure measures, for a sentence such as "miles can't be added to hours".
pub fn measure_name(measure: Measure) -> Text {
  if measure.is_plain() { return "a plain number" }
  if measure.is_just(:percent) { return "a percentage" }

  above = measure.terms.filter(term => term.power > 0).map(long_name).join(" × ")
  "{if above.is_empty() { "a number" } else { above }}{below_line(measure, " per ")}"
}

fn figure_for(count: Number, measure: Measure) -> Figure {
  proved require count.top() >= 0
  claim result.shows(count)

  zeros = power_of_ten(count)
  if zeros.abs() > max_zeros { return scientific(count, zeros) }

  // An amount that isn't zero always keeps some of its digits.
  is_money = measure.terms.any(term => term.power > 0 and term.unit.is_currency())
  precise = trimmed(fixed(count, max(6, 2 - zeros)))
  if is_money and zeros >= -2 {
    cents = fixed(count, 2)
    is_fine_price = measure.is_rate() and precise.is_exact and not cents.is_exact
    return if count.to_int() is not none or is_fine_price { precise } else { cents }
  }

  places = if measure.is_plain() { 4 } else { 2 }
  if precise.is_exact { precise } else { trimmed(fixed(count, max(places, 2 - zeros))) }
}

// The place of the first digit: 2 for 365, and -2 for 0.08.
fn power_of_ten(count: Number) -> Int {
  if count.numerator.is_zero() { return 0 }
  places = count.denominator.decimal().size
  count.digits(places, rounding: :down).decimal().size - 1 - places
}

fn with_units(figure: Str, measure: Measure) -> Text {
  claim result.starts_with(figure)
    or any term in measure.terms { result.starts_with("{term.unit.one}{figure}") }

  above = measure.terms.filter(term => term.power > 0)
  counted = match above {
    [] => "{figure}"
    [only] if only.power == 1 and only.unit.is_currency() => "{only.unit.one}{figure}"
    [only] if only.unit is :percent | :celsius | :fahrenheit => "{figure}{short_name(only, true)}"
    else => "{figure} {above.map(term => short_name(term, figure == "1")).join("·")}"
  }

  "{counted}{below_line(measure, "/")}"
}

fn below_line(measure: Measure, per: Str) -> Text {
  measure.terms
    .filter(term => term.power < 0)
    .map(term => if term.unit == :item { " each" } else { "{per}{short_name(term, true)}" })
    .join("")
}

fn short_name(term: Term, is_one: Bool) -> Text {
  name = if is_one { term.unit.one } else { term.unit.many }
  match term.power.abs() {
    1 => name
    2 => "{name}²"
    3 => "{name}³"
    power => "{name}^{power}"
  }
}

fn long_name(term: Term) -> Text {
  if term.power > 1 { return short_name(term, false) }
  match term.unit {
    :inch => "inches"
    :foot => "feet"
    :celsius | :fahrenheit => term.unit.one
    :sterling | :yen => term.unit.name
    :cad | :aud | :nzd | :mxn => term.unit.name.upper_ascii()
    else => "{term.unit.name.replace("_", " ")}s"
  }
}
