// Checks that each price in a line can be read, so that none is lost or changed by the next word.
import ../../amounts/unit { Unit }
import ../mistake { Mistake }
import ../tokens/tokens { Token }
import ../vocabulary/words

pub fn refuse_odd_prices(tokens: [Token]) {
  for at in 0..tokens.size {
    [sign, figure, ..] = tokens[at..] else break
    is_price = sign.kind == :sign
      and Unit.spelled(sign.text)?.is_currency() == true
      and sign.span.touches(figure.span)
      and figure.text[0].is_digit()
    if not is_price { continue }

    // Digits that run into a word, as in "$50pp", are one word with it.
    if figure.kind == :word { fail Mistake.odd_price("{sign.text}{figure.text}") }
    if has_doubtful_scale(tokens[at + 1..]) {
      fail Mistake.odd_price("{sign.text}{figure.text} {tokens[at + 2].text}")
    }

    if tokens[at + 2..] is [joint, high, ..]
        and words.is_range_joint(joint.text)
        and is_loose(high) {
      fail Mistake.odd_price(high.text)
    }
  }
}

// The high end of "$40-50pp" would be lost. Other such words are no prices, as in "$20 to 5th Ave".
fn is_loose(figure: Token) -> Bool {
  figure.text[0].is_digit() and ["pp", "ea", "ish"].any(ending => figure.text.ends_with(ending))
}

// The letter is millions in "$2 M house", but not in "$5 M&Ms". "$4 dozen" isn't $48.
pub fn has_doubtful_scale(tokens: [Token]) -> Bool {
  match tokens {
    [_, scale, ..] if scale.text == "dozen" => true
    [figure, scale, next, ..] => scale.text.size == 1
      and words.price_multiplier(scale.text) is not none
      and not figure.span.touches(scale.span)
      and (next.text == "&" or (next.kind == :word and words.may_name_a_thing(next.text)))
    else => false
  }
}
