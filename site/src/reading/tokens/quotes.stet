// Tells the quotes that mean feet and inches, as in 5'10", from quotations and apostrophes.
import ../vocabulary/dashes
import ../vocabulary/words
import ./tokens { Token }

// Replaces each quote for feet or inches by that word.
pub fn with_quotes_as_units(take tokens: List<Token>) -> List<Token> {
  if not tokens.any(token => is_single(token) or is_double(token)) { return tokens }

  is_closed_later = closings_ahead(tokens)
  var kept = List<Token>(), is_in_single = false, is_in_double = false, at: Size = 0
  while at < tokens.size {
    token = tokens[at]
    closes = (is_in_single and token.text is "'" | "’")
      or (is_in_double and token.text is `"` | "”" and not is_closed_later[at])

    if not closes and (unit_at(tokens, at) else decade_at(tokens, at)) is some((text, size)) {
      kept.push(Token { kind: :word, text, span: token.span.through(tokens[at + size - 1].span) })
      at += size
      continue
    }

    if is_double(token) { is_in_double = not is_in_double and may_open(tokens, at) }
    if is_single(token) and not is_within_word(tokens, at) {
      is_in_single =
        not is_in_single and may_open(tokens, at) and not is_clipped(tokens[at + 1].text)
    }

    kept.push(token)
    at += 1
  }

  kept
}

fn is_single(token: Token) -> Bool { token.text is "'" | "‘" | "’" | "′" }
fn is_double(token: Token) -> Bool { token.text is `"` | "“" | "”" | "\u{2033}" }

// The unit that a quote could stand for, and how many tokens it takes.
fn unit_at(tokens: [Token], at: Size) -> (Text, Size)? {
  if not follows_number(tokens, at) { return none }
  if is_double(tokens[at]) { return ("inches", 1) }
  if not is_single(tokens[at]) or is_within_word(tokens, at) { return none }
  if is_attached(tokens, at + 1) and is_single(tokens[at + 1]) { return ("inches", 2) }

  // The hyphen in 5'-10" isn't a minus.
  has_hyphen = tokens[at + 1..] is [hyphen, _, quote, ..]
    and dashes.kind_of(hyphen.text) == :hyphen
    and is_attached(tokens, at + 1)
    and is_attached(tokens, at + 2)
    and is_double(quote)
  ("feet", if has_hyphen { 2 } else { 1 })
}

fn is_attached(tokens: [Token], at: Size) -> Bool {
  0 < at < tokens.size and tokens[at - 1].span.touches(tokens[at].span)
}

fn follows_number(tokens: [Token], at: Size) -> Bool {
  is_attached(tokens, at)
    and (tokens[at - 1].kind == :number or words.fraction(tokens[at - 1].text) is not none)
}

// As in "80's", but not 5'x8'.
fn is_within_word(tokens: [Token], at: Size) -> Bool {
  follows_number(tokens, at)
    and is_attached(tokens, at + 1)
    and tokens[at + 1].kind == :word
    and tokens[at + 1].text != "x"
}

fn may_open(tokens: [Token], at: Size) -> Bool {
  if tokens[at].text == "“" { return true }

  ends_a_word = is_attached(tokens, at)
    and (tokens[at - 1].kind != :sign or tokens[at - 1].text is "." | "!" | "?" | ")")
  tokens[at].text is "'" | "‘" | `"` and is_attached(tokens, at + 1) and not ends_a_word
}

// The apostrophe of 'til opens no quotation.
fn is_clipped(word: Str) -> Bool { word is "til" | "till" | "em" | "cause" }

// '90s is one word, and not a quotation that begins with 90 seconds.
fn decade_at(tokens: [Token], at: Size) -> (Text, Size)? {
  [quote, years, plural, ..] = tokens[at..] else return none
  is_decade = is_single(quote) and years.kind == :number and plural.text == "s"
  if is_decade { ("'{years.text}s", 3) } else { none }
}

// For each token, whether the next double quote that can't be inches closes a quotation. That's how
// the first one after 55 is known to be inches in “a 55” TV”.
fn closings_ahead(tokens: [Token]) -> List<Bool> {
  var closings = List.filled(tokens.size, false), is_closing = false
  for at, token in reverse tokens {
    closings[at] = is_closing
    if is_double(token) and not follows_number(tokens, at) { is_closing = not may_open(tokens, at) }
  }

  closings
}
