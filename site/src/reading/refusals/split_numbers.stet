// In "$1 200", "1h30" or "two fifty dollars", it would be wrong to keep one number and ignore the
// other.
import ../mistake { Mistake }
import ../pieces/piece { Piece }
import ../vocabulary/words

// `used` are those of the `pieces` that make the formula. They come from the `chosen` run, and may
// have a count from before it.
pub fn refuse_split_numbers(used: [Piece], chosen: [Piece], pieces: [Piece]) {
  // A count and a size aren't one number in "two 26 ft trucks".
  has_count_before = used[0].span.start < chosen[0].span.start
  gap = if has_count_before { pieces.count(piece => piece.span.end <= used[0].span.end) } else { 0 }
  for part in [pieces[..gap], pieces[gap..]] {
    if has_split_number(part, used) { fail Mistake.unrelated_amounts }
  }
}

// Words can be ignored together, as in "taxi at seven thirty $25".
fn has_split_number(pieces: [Piece], used: [Piece]) -> Bool {
  for at in 1..pieces.size {
    (first, second) = (pieces[at - 1], pieces[at])
    if not may_be_one_number(first, second) { continue }

    is_aside = first.first.kind == :word and not used.has(first) and not used.has(second)
    needs_no_count = second.first.kind == :word or (used is [only] and only.is_money())
    if not (is_aside and needs_no_count) { return true }
  }

  false
}

fn may_be_one_number(first: Piece, second: Piece) -> Bool {
  if first.measure() is none or second.measure() is none { return false }

  // A word parts them in "$50 from 200 to 300 people".
  if second.span.start != second.first.span.start { return false }

  if second.first.kind == :number {
    is_thousands = second.first.text.cut('.').0.size == 3
    return first.is_plain() or is_thousands or first.span.touches(second.span)
  }

  ends_in_words =
    first.first.kind == :word or (first.first.kind == :number and first.span != first.first.span)
  first.is_plain() and ends_in_words and words.number(second.first.text.cut('-').0) is not none
}
