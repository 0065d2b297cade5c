// Finds how much of something a line would drop, as the nights of "3 nights for 2 at $90 a night".
import ../../amounts/measure { Measure }
import ../calculation/finding { Found }
import ../formula { Formula }
import ../mistake { Mistake }
import ../pieces/piece { Piece }
import ../scope { Scope }
import ./dropped_counts { multiplies_a_price }

// The `pieces` are the whole line's.
pub fn refuse_dropped_extent(found: Found, pieces: [Piece], scope: Scope) {
  var ignored = List<Measure>()
  for piece in pieces {
    :operand(amount) = piece.meaning else continue
    if not found.uses(piece) { ignored.push(scope.measure_of(amount) else continue) }
  }

  if ignored.is_empty() { return }
  rate = rate_left_by(found.formula, scope) else return
  if ignored.any(measure => rate.is_per(measure)) { fail Mistake.dropped_extent }
}

// The units of a formula that multiplies a price, if they're a rate. "Each" is a matter for counts.
pub fn rate_left_by(formula: Formula, scope: Scope) -> Measure? {
  if not multiplies_a_price(formula, scope) { return none }
  measure = (try scope.worked_measure_of(formula)).without(:item)
  if measure.is_rate() { measure } else { none }
}
