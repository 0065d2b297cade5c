// "$50 off" by itself is a negative amount, so a line that took it away would be adding it.
import ../formula { Formula }
import ../mistake { Mistake }
import ../pieces/piece { Piece }
import ../scope { Scope }
import ./finding { Found }

// `pieces` are the whole line's.
pub fn with_closing_off(take found: Found, pieces: [Piece], scope: Scope) -> Found {
  off = closing_off(pieces)
  match found.formula {
    // "-$50 to -$20 off" is negative already, as "-$20 off" is.
    :amount(range) if range.size.low.is_negative() => Found { ..found, is_off: off is not none }
    :amount(_) if off is some(word) => Found {
      ..found,
      formula: :changed(found.formula, :negate),
      highlights: (found.highlights + word.highlights).sorted_by(highlight => highlight.span.start),
      is_off: true,
    }
    :changed(:amount(_), :negate) => Found { ..found, is_off: off is not none }
    else => Found { ..found, is_off: only_adds_negatives(found.formula, scope) }
  }
}

// The last word of a line, if that's an "off" straight after money, and there's no other amount.
fn closing_off(pieces: [Piece]) -> Piece? {
  last = try pieces.find_last_where(piece => piece.first.kind != :sign)
  amount = try pieces[..last].last()
  is_closing = pieces[last].meaning == :operator(:off)
    and amount.is_money()
    and pieces.count(piece => piece.measure() is not none) == 1
  if is_closing { pieces[last] } else { none }
}

fn only_adds_negatives(formula: Formula, scope: Scope) -> Bool {
  match formula {
    :name(line, _) => scope.is_off(line)
    :operation(left, :plus, right) =>
      only_adds_negatives(left, scope) and only_adds_negatives(right, scope)
    else => false
  }
}

pub fn refuse_taken_negative(formula: Formula, scope: Scope) {
  if takes_a_negative(formula, false, scope) { fail Mistake.already_negative }
}

// As with a discount, "less 2 * coupon" takes it away, and "less 10% of coupon" doesn't.
fn takes_a_negative(formula: Formula, is_taken: Bool, scope: Scope) -> Bool {
  match formula {
    :amount(_) | :total(_) => false
    :name(line, _) => is_taken and scope.is_off(line)
    :changed(inner, change) => takes_a_negative(inner, is_taken or change == :negate, scope)
    :operation(left, operator, right) => {
      is_whole = operator is :plus | :minus | :off
        or (operator is :times | :of | :at
          and not scope.is_share(left)
          and not scope.is_share(right))
      passes_on = is_taken and is_whole
      takes_a_negative(left, passes_on or operator == :off, scope)
        or takes_a_negative(right, passes_on or operator == :minus, scope)
    }
  }
}
