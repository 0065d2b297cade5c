// The arithmetic that was found in a line, with its names resolved to the lines that they mean.
import ../amounts/measure { Measure }
import ../amounts/quantity { Quantity }
import ../amounts/writing { amount_text, measure_name }

// An operator with a higher precedence is worked out first.
pub table Operator | precedence: Int | text: Str {
  as_percent_of    | 1               | "as % of"
  split            | 1               | "split between"
  plus             | 2               | "+"
  minus            | 2               | "−"
  times            | 3               | "×"
  over             | 3               | "÷"
  of               | 3               | "of"
  off              | 3               | "off"
  at               | 3               | "at"
  lasting          | 3               | "for"
  power            | 4               | "^"
}

pub table Level | text: Str {
  subtotal      | "subtotal"
  section       | "total"
  grand         | "grand total"
}

// Adds up the lines from `first_line` to the one before its own. Lines are counted from 0. With a
// measure, as in "total in hours", it adds only the lines that belong with that.
pub data Total { level: Level, first_line: Size, measure: Measure? = none }

pub type Formula =
  | amount(Quantity)
  | name(line: Size, text: Text)
  | total(Total)
  | changed(Formula, Change)
  | operation(Formula, Operator, Formula)

// To `deduct` an amount is to negate it, unless it's negative already.
pub type Change = negate | deduct | convert(Measure) | round(Round)

pub fn Formula.named_lines(self) -> List<Size> {
  match self {
    :amount(_) | :total(_) => []
    :name(line, _) => [line]
    :changed(inner, _) => inner.named_lines()
    :operation(left, _, right) => left.named_lines() + right.named_lines()
  }
}

pub fn Formula.is_sum_of_names(self) -> Bool {
  self is :operation(left, :plus, right)
    and (left is :name(_, _) or left.is_sum_of_names())
    and (right is :name(_, _) or right.is_sum_of_names())
}

pub fn Formula.has_total(self) -> Bool {
  match self {
    :amount(_) | :name(_, _) => false
    :total(_) => true
    :changed(inner, _) => inner.has_total()
    :operation(left, _, right) => left.has_total() or right.has_total()
  }
}

pub fn Formula.has_times_sign(self) -> Bool {
  match self {
    :amount(_) | :name(_, _) | :total(_) => false
    :changed(inner, _) => inner.has_times_sign()
    :operation(left, operator, right) =>
      operator == :times or left.has_times_sign() or right.has_times_sign()
  }
}

// Says how a line was understood, with brackets wherever the order could be in doubt.
pub fn Formula.text(self) -> Text {
  match self {
    :amount(quantity) => amount_text(quantity)
    :name(_, text) => text
    :total(total) => total.level.text + (total.measure.map(conversion_text) else "")
    :changed(:amount(range), :deduct) if range.size.high().is_negative() => amount_text(range)
    :changed(:amount(range), :negate | :deduct) if not range.size.is_single() =>
      "−({amount_text(range)})"
    :changed(inner, :negate | :deduct) => "−{inner.bracketed_below(Operator.power.precedence)}"
    :changed(inner, :convert(measure)) => inner.text() + conversion_text(measure)
    :changed(inner, :round(:ceiling)) => "{inner.text()} rounded up"
    :changed(inner, :round(:floor)) => "{inner.text()} rounded down"
    :changed(inner, :round(_)) => "{inner.text()} rounded"
    :operation(left, operator, right) => {
      before = left.bracketed_below(operator.precedence + if operator == :power { 1 } else { 0 })
      "{before} {operator.text} {right.bracketed_below(operator.precedence + 1)}"
    }
  }
}

fn conversion_text(measure: Measure) -> Text {
  name = measure_name(measure)
  if measure.is_just(:percent) { " as %" } else { name.strip_prefix("a number") else " in {name}" }
}

fn Formula.bracketed_below(self, precedence: Int) -> Text {
  is_looser = match self {
    :operation(_, operator, _) => operator.precedence < precedence
    :changed(_, _) => true
    // A power or a minus would seem to be just one end's.
    :amount(quantity) => not quantity.size.is_single()
      and (precedence > Operator.power.precedence or quantity.size.low.is_negative())
    else => false
  }

  if is_looser { "({@text()})" } else { @text() }
}
