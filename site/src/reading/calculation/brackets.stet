// Each pair of brackets has a calculation of its own, or is only a remark.
import ../mistake { Mistake }
import ../pieces/piece { Piece }
import ../scope { Scope }
import ./finding { find_among }

// Replaces each pair of brackets by one piece, from the inside out.
pub fn without_brackets(pieces: [Piece], scope: Scope, is_equation: Bool) -> List<Piece> {
  var flat = List<Piece>()
  for piece in pieces {
    flat.push(piece)
    if piece.meaning != :close { continue }
    open = flat.find_last_where(earlier => earlier.meaning == :open) else continue
    group = as_one_piece(flat[open..], scope, is_equation)
    flat.truncate(open)

    // There are no functions, and it would be wrong to read sqrt(16) as 16.
    if group.meaning != :word
        and flat.last() is some(word)
        and word.is_word()
        and word.span.touches(group.span) {
      fail Mistake.unknown_name(word.first.text)
    }

    if group.meaning != :word
        and flat.last() is some(factor)
        and factor.meaning is :operand(_)
        and factor.span.touches(group.span) {
      flat.push(Piece { ..group, meaning: :operator(:times), highlights: [] })
    }

    flat.push(group)
  }

  // A stray bracket may be a smile, unless there's an order of operations for it to change.
  if flat.any(piece => piece.meaning is :open | :close) and flat.any(piece => piece.is_sign()) {
    fail Mistake.unmatched_bracket
  }

  flat
}

fn as_one_piece(group: [Piece], scope: Scope, is_equation: Bool) -> Piece {
  (open, close) = (group[0], group[group.size - 1])
  span = open.span.through(close.span)
  found = find_among(group[1..group.size - 1], scope, is_equation)
    else return Piece { meaning: :word, first: open.first, span, highlights: [] }
  Piece {
    meaning: :operand(found.formula),
    first: open.first,
    span,
    highlights: open.highlights + found.highlights + close.highlights,
  }
}
