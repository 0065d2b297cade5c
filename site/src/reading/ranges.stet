// Tells a range of prices, such as $400-$600, or a ratio, such as 50/50, from arithmetic.
import ./piece { Piece }
import ./words

// As in "between $400 and $600".
pub fn has_range_in_words(line: [Piece]) -> Bool {
  pieces = line.filter(piece => not words.is_filler(piece.first.text))
  for at in 0..pieces.size {
    [between, low, link, high, ..] = pieces[at..] else break
    are_prices = [low, high].all(piece => piece.measure()?.has_money() == true)
    if between.first.text == "between" and link.first.text == "and" and are_prices { return true }
  }

  false
}

// As in "$400 split 60/40".
pub fn has_split_by_ratio(run: [Piece]) -> Bool {
  for at in 0..run.size {
    [split, first, sign, second, ..] = run[at..] else break
    is_tight = first.span.touches(sign.span) and sign.span.touches(second.span)
    is_ratio = is_tight and sign.meaning is :operator(:over | :minus) and second.is_plain()
    if split.meaning == :operator(:split) and first.is_plain() and is_ratio { return true }
  }

  false
}

pub fn has_price_range(run: [Piece]) -> Bool {
  for at in 0..run.size {
    [low, dash, high, ..] = run[at..] else break
    is_tight = low.span.touches(dash.span) and dash.span.touches(high.span)
    if not is_tight or dash.first.text is not "-" | "–" { continue }

    is_chain = (at > 0 and is_minus_sign(run[at - 1]))
      or (run.get(at + 3) is some(next) and is_minus_sign(next))
    if not is_chain and are_rising_prices(low, high) { return true }
  }

  false
}

fn is_minus_sign(piece: Piece) -> Bool {
  piece.first.kind == :sign and piece.meaning is :operator(:minus) | :change(:negate)
}

fn are_rising_prices(first: Piece, second: Piece) -> Bool {
  :operand(:amount(low)) = first.meaning else return false
  :operand(:amount(high)) = second.meaning else return false
  if first.first.text == "(" or second.first.text == "(" { return false }
  if not low.measure.has_money() or not high.measure.has_money() { return false }

  // In "$40-$60 an hour", the units are only written once.
  if not low.measure.belongs_with(high.measure) {
    return low.count().low.is_below(high.count().low)
  }

  low.size.low.is_below(high.size.low)
}
