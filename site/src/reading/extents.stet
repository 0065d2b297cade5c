// Finds how much of something a line would drop, as the nights of "3 nights for 2 at $90 a night".
import ../amounts/measure { Measure }
import ./counts { multiplies_a_price }
import ./formula { Formula }
import ./highlight { Highlight }
import ./piece { Piece }
import ./scope { Scope }

// `pieces` are the whole line's, and `highlights` say which of them are in the formula.
pub fn drops_an_extent(
  formula: Formula,
  highlights: [Highlight],
  pieces: [Piece],
  scope: Scope,
) -> Bool {
  var ignored = List<Measure>()
  for piece in pieces {
    :operand(amount) = piece.meaning else continue
    if highlights.any(highlight => highlight.span == piece.span) { continue }
    ignored.push(scope.measure_of(amount) else continue)
  }

  not ignored.is_empty()
    and rate_left_by(formula, scope) is some(rate)
    and ignored.any(measure => rate.is_per(measure))
}

// The units of a formula that multiplies a price, if they're a rate. "Each" is a matter for counts.
pub fn rate_left_by(formula: Formula, scope: Scope) -> Measure? {
  if not multiplies_a_price(formula, scope) { return none }
  measure = (try scope.worked_measure_of(formula)).without(:item)
  if measure.is_rate() { measure } else { none }
}
