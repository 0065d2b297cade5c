// Refuses dollars that are written in a currency that the page doesn't know, as "HK$900" and
// "$900 SGD" are, since they'd be added to US dollars.
import ../mistake { Mistake }
import ../pieces/piece { Piece }
import ../tokens/tokens { Token }
import ../vocabulary/currencies { coded }
import ../vocabulary/dashes
import ../vocabulary/words

// The currencies of ISO 4217, apart from those that the page knows.
const code_list = """
  AED AFN ALL AMD ANG AOA ARS AWG AZN BAM BBD BDT BGN BHD BIF BMD BND BOB BOV BRL BSD BTN BWP BYN
  BZD CDF CHE CHF CHW CLF CLP CNY COP COU CRC CUC CUP CVE CZK DJF DKK DOP DZD EGP ERN ETB FJD FKP
  GEL GHS GIP GMD GNF GTQ GYD HKD HNL HRK HTG HUF IDR ILS IQD IRR ISK JMD JOD KES KGS KHR KMF KPW
  KRW KWD KYD KZT LAK LBP LKR LRD LSL LYD MAD MDL MGA MKD MMK MNT MOP MRU MUR MVR MWK MXV MYR MZN
  NAD NGN NIO NOK NPR OMR PAB PEN PGK PHP PKR PLN PYG QAR RON RSD RUB RWF SAR SBD SCR SDG SEK SGD
  SHP SLE SLL SOS SRD SSP STN SVC SYP SZL THB TJS TMT TND TOP TRY TTD TWD TZS UAH UGX USN UYI UYU
  UYW UZS VED VES VND VUV WST XAF XAG XAU XBA XBB XBC XBD XCD XCG XDR XOF XPD XPF XPT XSU XUA YER
  ZAR ZMW ZWG ZWL
  """

const unknown_codes: Set<Text> = Set.of(code_list.words().list().map(code => "{code}"))

// `pieces` are those of the tokens. A line with no figure has no price.
pub fn refuse_unknown_currencies(tokens: [Token], pieces: [Piece]) {
  has_figure = pieces.any(piece => piece.meaning is :operand(_) or piece.first.text[0].is_digit())
  if not has_figure { return }

  for at, token in tokens {
    if prefixes_a_dollar_sign(tokens, at) { fail Mistake.unknown_currency("{token.capitals}$") }
  }

  for at, piece in pieces {
    if piece.is_word() and unknown_codes.has(piece.first.capitals) and is_by_dollars(pieces, at) {
      fail Mistake.unknown_currency(piece.first.capitals)
    }
  }
}

// Letters such as those of "C$" are one token with their sign already.
fn prefixes_a_dollar_sign(tokens: [Token], at: Size) -> Bool {
  [word, sign, ..] = tokens[at..] else return false
  if word.capitals.is_empty() or sign.text != "$" or not word.span.touches(sign.span) {
    return false
  }

  // As in "3 X$40" and "5K$".
  is_arithmetic = word.text is "x" | "k" and tokens[..at].last()?.kind == :number
  not is_arithmetic and word.capitals is not "US" | "USD" and coded(word.text) is none
}

fn is_by_dollars(pieces: [Piece], at: Size) -> Bool {
  // The code is one word with its figure in "$900SGD" and "$400-600SGD".
  is_high_end = pieces[at].first.text[0].is_digit()
    and pieces[..at].last() is some(joint)
    and words.is_range_joint(joint.first.text)
  is_before_minus = pieces[at + 1..] is [minus, next, ..]
    and dashes.can_negate(minus.first.text)
    and minus.span.touches(next.span)

  has_dollars(pieces, at - if is_high_end { 2 } else { 1 })
    or has_dollars(pieces, at + if is_before_minus { 2 } else { 1 })
}

fn has_dollars(pieces: [Piece], at: Int) -> Bool {
  if not 0 <= at < pieces.size { return false }
  pieces[at].first.text == "$"
    or pieces[at].has_units(
      measure => measure.terms.any(term => term.unit == :cent or term.unit.one.ends_with("$"))
    )
}
