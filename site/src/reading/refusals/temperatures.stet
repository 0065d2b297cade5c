// A gap of 18°F is one of 10°C, but a temperature of 18°F is below freezing.
import ../../amounts/measure { Measure }
import ../formula { Formula }
import ../mistake { Mistake }
import ../scope { Scope }

pub fn refuse_converted_difference(formula: Formula, scope: Scope) {
  if converts_a_difference(formula, scope) { fail Mistake.converted_difference }
}

fn converts_a_difference(formula: Formula, scope: Scope) -> Bool {
  match formula {
    :amount(_) | :name(_, _) | :total(_) => false
    :changed(inner, change) => converts_a_difference(inner, scope)
      or (change is :convert(scale)
        and other_scale(scale) is some(other)
        and has_difference(inner, other, scope))
    :operation(left, _, right) =>
      converts_a_difference(left, scope) or converts_a_difference(right, scope)
  }
}

fn other_scale(scale: Measure) -> Measure? {
  if scale.is_just(:celsius) { return Measure(:fahrenheit) }
  if scale.is_just(:fahrenheit) { Measure(:celsius) } else { none }
}

fn has_difference(formula: Formula, scale: Measure, scope: Scope) -> Bool {
  match formula {
    :amount(_) | :name(_, _) | :total(_) => false
    :changed(inner, _) => has_difference(inner, scale, scope)
    :operation(left, operator, right) => {
      is_difference = match (operator, right is :changed(_, :negate)) {
        (:minus, _) | (:plus, true) => takes_degrees(right, left, scale, scope)
        (:off, _) => takes_degrees(left, right, scale, scope)
        else => false
      }

      is_difference or has_difference(left, scale, scope) or has_difference(right, scale, scope)
    }
  }
}

// A total's units aren't known here, so what it's taken from has to tell.
fn takes_degrees(taken: Formula, whole: Formula, scale: Measure, scope: Scope) -> Bool {
  (scope.worked_measure_of(taken) else scope.worked_measure_of(whole)) == scale
}
