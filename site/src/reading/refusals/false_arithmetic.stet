// A range or a ratio that wasn't read as one would be worked out as a sum or a quotient.
import ../mistake { Mistake }
import ../pieces/piece { Piece }
import ../vocabulary/dashes
import ../vocabulary/words

// `runs` are those of the `pieces`.
pub fn refuse_false_arithmetic(runs: [List<Piece>], pieces: [Piece]) {
  if runs.any(run => has_price_range(run)) { fail Mistake.price_range }
  if has_range_in_words(pieces) { fail Mistake.range_in_words }
  if runs.any(run => has_split_by_ratio(run)) { fail Mistake.ratio }
}

// Whether a dash that's within arithmetic could as well make a range, as in $20+$5-$10.
fn has_price_range(run: [Piece]) -> Bool {
  for at in 0..run.size {
    [low, dash, high, ..] = run[at..] else break
    is_tight = low.span.touches(dash.span) and dash.span.touches(high.span)
    if not is_tight or not dashes.can_join_range(dash.first.text) { continue }

    is_chain = (at > 0 and is_minus_sign(run[at - 1]))
      or (run.get(at + 3) is some(next) and is_minus_sign(next))
    if not is_chain and are_rising_prices(low, high) { return true }
  }

  false
}

fn is_minus_sign(piece: Piece) -> Bool {
  piece.first.kind == :sign and piece.meaning is :operator(:minus) | :change(:negate)
}

fn are_rising_prices(first: Piece, second: Piece) -> Bool {
  :operand(:amount(low)) = first.meaning else return false
  :operand(:amount(high)) = second.meaning else return false
  if first.first.text == "(" or second.first.text == "(" { return false }
  if not low.measure.has_money() or not high.measure.has_money() { return false }

  // In "$40-$60 an hour", the units are only written once.
  if not low.measure.belongs_with(high.measure) {
    return low.count().low.is_below(high.count().low)
  }

  low.size.low.is_below(high.size.low)
}

// As in "between $600 and $400", which is neither a range nor a sum.
fn has_range_in_words(line: [Piece]) -> Bool {
  pieces = line.filter(piece => not words.is_filler(piece.first.text))
  for at in 0..pieces.size {
    [between, low, link, high, ..] = pieces[at..] else break
    are_prices = [low, high].all(piece => piece.measure()?.has_money() == true)
    if between.first.text == "between" and link.first.text == "and" and are_prices { return true }
  }

  false
}

// As in "$400 split 60/40".
fn has_split_by_ratio(run: [Piece]) -> Bool {
  for at in 0..run.size {
    [split, first, sign, second, ..] = run[at..] else break
    is_tight = first.span.touches(sign.span) and sign.span.touches(second.span)
    is_ratio = is_tight and sign.meaning is :operator(:over | :minus) and second.is_plain()
    if split.meaning == :operator(:split) and first.is_plain() and is_ratio { return true }
  }

  false
}
