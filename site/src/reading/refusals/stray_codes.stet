// It would be wrong to ignore the code in "€50 CAD".
import ../mistake { Mistake }
import ../pieces/piece { Piece }
import ../vocabulary/currencies { coded }

pub fn refuse_stray_codes(pieces: [Piece]) {
  for at in 1..pieces.size {
    if contradicts(pieces[at - 1], pieces[at]) or contradicts(pieces[at], pieces[at - 1]) {
      fail Mistake.two_currencies
    }
  }
}

fn contradicts(word: Piece, amount: Piece) -> Bool {
  code = coded(word.first.text) else return false
  word.is_word()
    and amount.has_units(
      measure => measure.has_money() and not measure.terms.any(term => term.unit.kind == code.kind)
    )
}
