// A price for a dozen is read as one for each of something, like a price for a box.
import ../../amounts/number { Number }
import ../../amounts/range { Range }
import ../tokens/tokens { Token }
import ./piece { Piece }

// Dozens are counted in ones, so beside them such a price has to be for one too. Otherwise "half a
// dozen eggs at $4 a dozen" would be $24.
pub fn price_dozens_singly(edit pieces: List<Piece>, tokens: [Token]) {
  var prices = Set<Size>(), has_count = false
  for token in tokens {
    if not token.text.ends_with("dozen") { continue }

    at = pieces.partition_point(piece => piece.span.end < token.span.end)
    measure = pieces[at].measure() else continue
    if measure.is_count() { has_count = true }
    ends_price = pieces[at].span.end == token.span.end or pieces[at].is_range()
    is_per_dozen = token.text == "dozen" and ends_price
    if measure.has_money() and measure.is_rate() and is_per_dozen { prices.add(at) }
  }

  if not has_count { return }
  for at in prices {
    if edit pieces[at].meaning is :operand(:amount(price)) {
      price.size = price.size.over(Range(Number(12))) else panic("12 isn't zero")
    }
  }
}
