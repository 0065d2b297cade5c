// Finds a count that a line would drop. In "2 movers, 4 hours at $35 an hour", there's no telling
// whether the price is for each mover or for the crew.
import ../calculation/finding { Found }
import ../formula { Formula, Operator }
import ../mistake { Mistake }
import ../pieces/phrases { noun_among }
import ../pieces/piece { Piece }
import ../pieces/ranges { read_amount_or_range }
import ../scope { Scope }
import ../tokens/tokens { Token }
import ../vocabulary/words

// The `tokens` and `pieces` are the whole line's.
pub fn refuse_dropped_count(found: Found, tokens: [Token], pieces: [Piece], scope: Scope) {
  is_price = multiplied_prices(found.formula, false, scope) else return
  var operands_to_go = is_price.find_last_where(is_one => is_one) else return

  for piece in pieces {
    if not found.uses(piece) {
      if is_count(piece, tokens, scope) { fail Mistake.dropped_count }
    } else if piece.meaning is :operand(_) {
      if operands_to_go == 0 { break }
      operands_to_go -= 1
    }
  }
}

pub fn multiplies_a_price(formula: Formula, scope: Scope) -> Bool {
  multiplied_prices(formula, false, scope)?.has(true) == true
}

// For each operand, from left to right, whether it's a price that gets multiplied. This is none if
// a name has no answer, since the line then waits for it.
fn multiplied_prices(formula: Formula, is_multiplied: Bool, scope: Scope) -> List<Bool>? {
  match formula {
    :changed(inner, _) => multiplied_prices(inner, is_multiplied, scope)
    :operation(left, operator, right) => {
      is_product = is_multiplied or multiplies(left, operator, right, scope)
      (try multiplied_prices(left, is_product, scope))
        + (try multiplied_prices(right, is_product, scope))
    }
    :name(line, _) if scope.measure_of_line(line) is none => none
    else => [is_multiplied and has_money(formula, scope)]
  }
}

fn multiplies(left: Formula, operator: Operator, right: Formula, scope: Scope) -> Bool {
  match operator {
    :times | :lasting => true
    // "$100 at $4 a gallon" divides, and "€50 at 1.10 dollars per euro" converts.
    :at => not (has_money(left, scope) and has_money(right, scope))
    // "20% of" and "half of" only take a part.
    :of => not scope.is_share(left)
    else => false
  }
}

fn has_money(formula: Formula, scope: Scope) -> Bool {
  match formula {
    :changed(_, :convert(measure)) if measure.has_money() => true
    :changed(inner, _) => has_money(inner, scope)
    :operation(left, _, right) => has_money(left, scope) or has_money(right, scope)
    :total(total) => total.measure?.has_money() else true
    :amount(_) | :name(_, _) => scope.measure_of(formula)?.has_money() == true
  }
}

// A name such as "2 movers" may be one. Any other number that's read as a word is a date or a time.
fn is_count(piece: Piece, tokens: [Token], scope: Scope) -> Bool {
  start = tokens.partition_point(token => token.span.start < piece.span.start)
  if piece.meaning is not :operand(_) and scope.name_at(tokens, start) is none { return false }
  number = read_amount_or_range(tokens, start) else return false
  if not number.value.measure.is_count() { return false }

  // "2 trips a day" is read as one amount.
  if tokens[start..number.next].any(token => words.names_several_things(token.text)) { return true }
  noun_among(tokens[number.next..], words.names_several_things) is not none
}
