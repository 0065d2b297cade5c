// Splits a line into words, numbers and signs.
import unicode
import ../pieces/ends { is_hyphenated_range }
import ../vocabulary/currencies { dollar_sign_after }
import ../vocabulary/dates {
  is_date_time_or_phone, is_no_phone_number, is_shaped_like_local_phone,
  with_spans_of_days_as_words,
}
import ../vocabulary/words
import ./quotes { with_quotes_as_units }

// A stretch of a line, in bytes.
pub data Span { start: Size, end: Size }

pub type TokenKind = word | number | sign

pub data Token {
  kind: TokenKind,
  // This is in lower case, spells out a quote for feet or inches, and has only the start of a web
  // address.
  text: Text,
  span: Span,
  // The capitals that it was written with at its end.
  capitals: Text = "",
  // Whether it's a slash that can only divide, since a name follows it, as in "cost / days".
  divides_by_name: Bool = false,
}

// Whether it's a slash that may be part of a rate, a fraction or a date.
pub fn Token.is_joining_slash(self) -> Bool { @text == "/" and not @divides_by_name }

pub fn Token.is_division_sign(self) -> Bool { @text == "÷" or @divides_by_name }

// How it's written in a message, or in the key of a name.
pub fn Token.spelling(self) -> Str {
  if @divides_by_name { "÷" } else { @text }
}

pub fn Span.through(self, last: Span) -> Span { Span { start: @start, end: last.end } }
pub fn Span.touches(self, next: Span) -> Bool { @end == next.start }

const digits = ascii_set("0123456789")

pub fn tokenize(line: Str) -> List<Token> {
  var tokens = List<Token>(), start: Size = 0
  while char_at(line, start) is some(first) {
    rest = line[start..]
    (kind, size) = next_token(rest, first, tokens)
    text = address_start(rest) else unicode.lower(unicode.trim(rest[..size]))
    if not text.is_empty() {
      capitals = unicode.split_suffix_where(rest[..size], unicode.is_upper).1
      add_token(edit tokens, Token {
        kind,
        text,
        span: Span { start, end: start + size },
        capitals,
      })
    }

    start += size
  }

  with_spans_of_days_as_words(with_quotes_as_units(tokens))
}

// "One way" is a single word, as "one-way" is, so that its "one" is never a number. "C$" and
// "CAD $" are each a single sign.
fn add_token(edit tokens: List<Token>, take token: Token) {
  if token.text == "way" and tokens.last() is some(last) and last.text == "one" {
    span = last.span.through(token.span)
    tokens[tokens.size - 1] = Token { kind: :word, text: "one way", span }
  } else if token.text == "$" and dollar_sign_after(tokens, token) is some((text, joined)) {
    span = (tokens.get(tokens.size - joined)?.span else token.span).through(token.span)
    tokens.truncate(tokens.size - joined)
    tokens.push(Token { kind: :sign, text, span })
  } else {
    tokens.push(token)
  }
}

// The text of a token, or "" past either end of the line.
pub fn text_at(tokens: [Token], at: Int) -> Str {
  if 0 <= at < tokens.size { tokens[at].text } else { "" }
}

fn next_token(text: Str, first: Char, earlier: [Token]) -> (TokenKind, Size) {
  if first.is_digit() or (first == '.' and is_digit_at(text, 1)) {
    return number_token(text, earlier)
  }

  previous = earlier.last()?.kind
  if address_start(text) is not none { return (:word, address_size(text)) }
  if previous == :number and unit_before_digits(text) is some(size) { return (:word, size) }
  if first is 'x' | 'X' and is_digit_at(text, 1) { return (:word, 1) }
  if first == '°' { return (:word, "°".size + word_size(text["°".size..])) }
  if unicode.is_letter(first) or first == '_' {
    return (:word, low_end_size(text) else word_size(text))
  }

  // An arrow isn't a minus.
  (:sign, if text.starts_with("->") { 2 } else { "{first}".size })
}

// A line, and what follows the // in it that isn't part of a web address.
pub fn cut_comment(line: Str) -> (Str, Str?) {
  var from: Size = 0
  while line[from..].bytes.find_bytes("//") is some(found) {
    at = from + found
    before = line.bytes[max(at - "https:".size, 0)..at].lower_ascii()
    if not (before.ends_with("http:") or before.ends_with("https:")) {
      return (line[..at], line[at + 2..])
    }

    from = at + address_size(line[at..])
  }

  (line, none)
}

const address_starts: List<Text> = ["https://", "http://", "www."]

fn address_start(text: Str) -> Text? {
  address_starts.first_where(start => text.first_bytes(start.size).equals_no_case_ascii(start))
}

fn address_size(text: Str) -> Size {
  unicode.split_prefix_where(text, char => not ends_an_address(char)).0.size
}

fn ends_an_address(char: Char) -> Bool { char is '(' | ')' or unicode.trim("{char}").is_empty() }

// Digits that aren't an amount, as in 10:30, 3rd or 26-foot, are read as a word.
fn number_token(text: Str, earlier: [Token]) -> (TokenKind, Size) {
  code = text[..digits_size(text, ":/-")]
  follows_word = earlier.last()?.kind == :word
  is_range = follows_word
    and is_shaped_like_local_phone(code)
    and is_no_phone_number(earlier, tokenize(text.first_bytes(context_bytes)))
  if is_date_time_or_phone(code, follows_word and not is_range) {
    return (:word, code.size + word_size(text[code.size..]))
  }

  size = digits_size(text, ".,")
  rest = text[size..]
  suffix = unicode.lower(unicode.split_prefix_where(rest, unicode.is_letter).0)
  is_amount = if suffix.is_empty() {
    not (rest.starts_with("-") and is_letter_at(rest, 1))
  } else {
    suffix == "x" or words.multiplier(suffix) is not none or words.measure(suffix) is not none
  }

  if is_amount { (:number, size) } else { (:word, size + word_size(rest)) }
}

// Finds the "h" of "1h30min", but leaves the "m2" of "20m2" whole.
fn unit_before_digits(text: Str) -> Size? {
  letters = unicode.split_prefix_where(text, unicode.is_letter).0
  if letters is "h" | "hr" | "ft" | "lb"
      and is_digit_at(text, letters.size)
      and words.measure(text[..word_size(text)]) is none {
    letters.size
  } else {
    none
  }
}

// These hold what may be a range, and the few words after it.
const context_bytes = 40

// Finds the "three" of "three-four hours".
fn low_end_size(text: Str) -> Size? {
  (first, some(second)) = text[..word_size(text)].cut('-') else return none
  (low, high) = (try words.number(first.lower_ascii()), try words.number(second.lower_ascii()))
  rest = text[first.size + 1..].first_bytes(context_bytes)
  if is_hyphenated_range(low, high, tokenize(rest)) { first.size } else { none }
}

// The size of a run of digits, which may have one of `separators` before any digit.
fn digits_size(text: Str, separators: Str) -> Size {
  var size = text.bytes.skip(0, digits)
  while is_digit_at(text, size + 1) and separators.bytes.has(text[size]) {
    size = text.bytes.skip(size + 1, digits)
  }

  size
}

// A hyphen or an apostrophe is part of a word if a letter follows it, as in "move-in".
fn word_size(text: Str) -> Size {
  for (at, char) in unicode.char_indices(text) {
    is_joiner = char is '-' | '\'' | '’' and is_letter_at(text, at + "{char}".size)
    if not (unicode.is_word_char(char) or is_joiner or char is '_' | '²' | '³') { return at }
  }

  text.size
}

fn char_at(text: Str, at: Size) -> Char? {
  for char in text[at..].chars { return char }
  none
}

fn is_digit_at(text: Str, at: Size) -> Bool { at < text.size and text[at].is_digit() }

fn is_letter_at(text: Str, at: Size) -> Bool {
  char_at(text, at) is some(char) and unicode.is_letter(char)
}
