// Checks that each price in a line can be read, so that none is passed over as a word.
import ../amounts/unit { Unit }
import ./runs { Mistake }
import ./tokens { Token }

pub fn refuse_odd_prices(tokens: [Token]) {
  for at in 0..tokens.size {
    [sign, figure, ..] = tokens[at..] else break
    is_price = sign.kind == :sign
      and Unit.spelled(sign.text)?.is_currency() == true
      and sign.span.touches(figure.span)
      and figure.text[0].is_digit()

    // Digits that run into a word, as in "$50pp", are one word with it.
    if is_price and figure.kind == :word { fail Mistake.odd_price("{sign.text}{figure.text}") }
  }
}
