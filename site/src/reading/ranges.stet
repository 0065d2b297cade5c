// Tells a range of prices, such as $400-$600, from a subtraction.
import ./piece { Piece }

pub fn has_price_range(run: [Piece]) -> Bool {
  for at in 0..run.size {
    [low, dash, high, ..] = run[at..] else break
    is_tight = low.span.touches(dash.span) and dash.span.touches(high.span)
    if not is_tight or dash.first.text is not "-" | "–" { continue }

    is_chain = (at > 0 and is_minus_sign(run[at - 1]))
      or (run.get(at + 3) is some(next) and is_minus_sign(next))
    if not is_chain and are_rising_prices(low, high) { return true }
  }

  false
}

fn is_minus_sign(piece: Piece) -> Bool {
  piece.first.kind == :sign and piece.meaning is :operator(:minus) | :change(:negate)
}

fn are_rising_prices(first: Piece, second: Piece) -> Bool {
  :operand(:amount(low)) = first.meaning else return false
  :operand(:amount(high)) = second.meaning else return false
  if first.first.text == "(" or second.first.text == "(" { return false }
  if not low.measure.has_money() or not high.measure.has_money() { return false }

  // In "$40-$60 an hour", the units are only written once.
  if not low.measure.belongs_with(high.measure) { return low.count().is_below(high.count()) }
  low.size.is_below(high.size)
}
