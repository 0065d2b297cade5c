// Tells dates, times and phone numbers from amounts and ranges. Each step of reading asks about the
// forms that it can see, and they come here in the order of those steps.
import ../../amounts/unit { Unit }
import ../pieces/ends { WrittenEnd, read_end }
import ../pieces/piece { Piece }
import ../scope { Scope, key_of }
import ../tokens/tokens { Token, text_at }
import ./currencies { coded }
import ./dashes
import ./words

// `digits` may have colons, slashes and hyphens among them, as 10:30 and 2027-01-08 do. 555-1234
// and 1/8/27 could be sums, so they're only passed over in the middle of a sentence.
pub fn is_date_time_or_phone(digits: Str, follows_word: Bool) -> Bool {
  (dashed, slashed) = (group_sizes(digits, '-'), group_sizes(digits, '/'))
  digits.has(':')
    or dashed is [4, 2, 2] | [3, 3, 4]
    or slashed is [1 | 2, 1 | 2, 4]
    or (follows_word and (dashed is [3, 4] or slashed is [1 | 2, 1 | 2, 2]))
}

pub fn is_shaped_like_local_phone(digits: Str) -> Bool { group_sizes(digits, '-') is [3, 4] }

fn group_sizes(digits: Str, separator: u8) -> List<Size> {
  digits.split(separator).list().map(group => group.size)
}

// After a word, 800-1200 is a phone number unless it has units, or is round figures of something.
// A time has to be in round figures too, because of "call 555-1234 nights".
pub fn is_no_phone_number(earlier: [Token], tokens: [Token]) -> Bool {
  [low, _, high, ..] = tokens else return false
  end = read_end(tokens, 2) else return false
  if high.text.starts_with("0") or text_at(tokens, 3) == "in" { return false }

  // The code is the range's in "USD 800-1200", but not in "$90 USD 555-1234".
  code = earlier.size - 1
  if coded(earlier[code].text) is not none and earlier[..code].last()?.kind != :number {
    return true
  }

  measure = end.amount.measure
  is_round = low.text.ends_with("0") and high.text.ends_with("0")
  if measure.is_plain() { return is_round and end.is_count(tokens, Scope()) }
  is_round or not (measure.is_count() or measure.dimension(:time) == 1)
}

// Makes one word of a span of days, as in "Jan 3-5" or "3 to 5 March", so that its dash is no minus
// and neither day is an amount.
pub fn with_spans_of_days_as_words(take tokens: List<Token>) -> List<Token> {
  if not tokens.any(token => is_month(token.text)) { return tokens }

  var kept = List<Token>(), at: Size = 0
  while at < tokens.size {
    if span_end(tokens, at) is some(end) {
      span = tokens[at].span.through(tokens[end - 1].span)
      kept.push(Token { kind: :word, text: key_of(tokens[at..end]), span })
      at = end
    } else {
      kept.push(tokens[at])
      at += 1
    }
  }

  kept
}

// The position after a span that begins at a token. That may be the full stop of "Jan. 3-5".
fn span_end(tokens: [Token], at: Size) -> Size? {
  before = text_at(tokens, at - 1)
  follows_month = is_month(before)
  has_stop = follows_month and tokens[at].text == "."
  start = if has_stop { at + 1 } else { at }
  if follows_month
      and tokens[start..] is [first, last, ..]
      and is_day_and_month(first)
      and day_in(last.text) is not none {
    return start + 2
  }

  [first, joint, last, ..] = tokens[start..] else return none
  is_joint =
    dashes.can_join_days(joint.text) or joint.text is "to" | "through" | "thru" | "till" | "until"
  if not is_joint { return none }

  (low, high) = (try day_in(first.text), try day_in(last.text))
  is_tight = dashes.is_tight(first, joint, last)
  if not is_tight and high <= low { return none }

  after = text_at(tokens, start + 3)
  is_span = if follows_month {
    // As in "March 3 - 4 x $20".
    begins_calculation =
      joint.kind == :sign and not is_tight and words.operator(after) is not none | some(:minus)
    not begins_calculation and not is_an_amount(tokens, start + 2, is_tight and not has_stop)
  } else {
    is_month(after) and words.measure(before)?.has_money() != true
  }

  if is_span { start + 3 } else { none }
}

// What could be a span's last day is an amount in "March 3 - 5 boxes" and "in May. 3-4 hours". If
// it `is_joined` to its month, as in "Jan 3-5 night shift", only a price or a percentage is.
fn is_an_amount(tokens: [Token], at: Size, is_joined: Bool) -> Bool {
  end = read_end(tokens, at) else return false
  measure = end.amount.measure
  if end.lead.next > at + 1 or measure.has_money() or measure.is_just(:percent) { return true }
  not is_joined and (not measure.is_plain() or end.is_count(tokens, Scope()))
}

// Reads "3" or "3rd".
fn day_in(text: Str) -> Int? {
  has_ending = ["st", "nd", "rd", "th"].any(ending => text.ends_with(ending))
  day = try (if has_ending { text[..text.size - 2] } else { text }).parse_digits(10)
  if 1 <= day <= 31 { day } else { none }
}

// As the "30-Feb" of "Jan 30-Feb 2" is.
fn is_day_and_month(token: Token) -> Bool {
  (day, some(month)) = token.text.cut('-') else return false
  day_in(day) is not none and is_month(month)
}

// Whether the words beside a bare number make it part of one, as in "3 March", "March 3, 2027" or
// "9 am". The number is the tokens from `at` to `next`.
pub fn is_in_date_or_time(tokens: [Token], at: Size, next: Size) -> Bool {
  (before, after) = (text_at(tokens, at - 1), text_at(tokens, next))
  ends_date = before == "," and tokens[at].text.size == 4 and is_month(text_at(tokens, at - 3))
  ends_date or is_month(before) or is_month(after) or after is "am" | "pm"
}

// An end of a range is held to more than a single number is, so "2 to 4 o'clock" and 01-08 are
// none.
pub fn is_date_or_time_end(end: WrittenEnd, tokens: [Token]) -> Bool {
  if not end.amount.measure.is_plain() { return false }

  digits = tokens[end.lead.start].text
  is_in_date_or_time(tokens, end.lead.start, end.next)
    or (digits.size > 1 and digits[0] == '0' and digits[1].is_digit())
    or begins_time_of_day(tokens[end.next..])
}

fn begins_time_of_day(after: [Token]) -> Bool {
  match (text_at(after, 0), text_at(after, 1), text_at(after, 2)) {
    ("o'clock" | "o’clock" | "noon", _, _) => true
    ("a" | "p", ".", "m") => true
    ("in", "the", "morning" | "afternoon" | "evening") => true
    else => false
  }
}

// Whether two bare numbers are years, or are in dates such as "1/8 to 10" and "1/8 to 12/1".
pub fn are_dates(first: WrittenEnd, second: WrittenEnd, tokens: [Token]) -> Bool {
  (is_year(tokens[first.lead.start]) and is_year(tokens[second.lead.start]))
    or [first.next - 3, second.next - 1].any(at => begins_month_and_day(tokens, at))
}

fn begins_month_and_day(tokens: [Token], at: Int) -> Bool {
  at >= 0
    and tokens[at..] is [month, slash, day, ..]
    and month.text.to_int() is some(1..=31)
    and slash.is_joining_slash()
    and month.span.touches(slash.span)
    and day.kind == :number
    and Unit.spelled(text_at(tokens, at - 1))?.is_currency() != true
}

fn is_year(token: Token) -> Bool { token.text.to_int() is some(1900..=2099) }

// Even where March is a name, it's the month in "March 3 - $40".
pub fn is_month_of_date(pieces: [Piece], at: Size) -> Bool {
  is_month(pieces[at].first.text)
    and pieces[at].span == pieces[at].first.span
    and pieces[max(at - 1, 0)..min(at + 2, pieces.size)].any(
      piece => piece.meaning == :word and piece.first.text[0].is_digit()
    )
}

fn is_month(word: Str) -> Bool {
  word.size >= 3
    and months.any(month => month == word or (word.size <= 4 and month.starts_with(word)))
}

const months: List<Text> = [
  "january", "february", "march", "april", "may", "june", "july", "august", "september", "october",
  "november", "december",
]
