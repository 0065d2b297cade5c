// Reads which currency a dollar sign means, as in "C$50", "CAD $50" and "$50 CAD".
import ../../amounts/measure { Measure, Term }
import ../../amounts/quantity { Quantity }
import ../../amounts/unit { Unit }
import ../tokens/tokens { Token, text_at }
import ./dashes

pub table coded(word: Str) -> Unit? {
  "usd" => :dollar
  "cad" => :cad
  "aud" => :aud
  "nzd" => :nzd
  "mxn" => :mxn
  "eur" => :euro
  "gbp" => :sterling
  "jpy" => :yen
  "inr" => :rupee
  else  => none
}

// What a "$" after these tokens means, and how many of them are one sign with it.
pub fn dollar_sign_after(before: [Token], sign: Token) -> (Text, Size)? {
  last = try before.last()
  if last.span.touches(sign.span) and Unit.spelled("{last.text}$") is not none {
    return ("{last.text}$", 1)
  }

  // The code is the first amount's in "50 CAD $37".
  is_negated = dashes.is_minus_on(last, sign.span)
  at = before.size - if is_negated { 2 } else { 1 }
  code = try coded(text_at(before, at))
  if code == :dollar or before[..at].last()?.kind == :number { return none }
  (code.one.lower_ascii(), if is_negated { 0 } else { 1 })
}

// The currency that the token at `end` gives to an amount, if that's in dollars of no given kind.
pub fn code_after(tokens: [Token], start: Size, end: Size, measure: Measure) -> Unit? {
  code = try coded(text_at(tokens, end))
  money = try measure.terms.first()
  is_bare = money.unit.kind == :dollars
    and money.power == 1
    and not tokens[start..end].any(token => token.text == "usd")
  if is_bare or money.unit == code { code } else { none }
}

// A hundred cents are one of any currency.
pub fn in_currency(take amount: Quantity, code: Unit) -> Quantity {
  if amount.measure.terms[0].unit.kind != code.kind {
    amount.measure.terms[0] = Term { unit: code }
  }

  amount
}
