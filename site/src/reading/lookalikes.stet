// Tells a range from the dates, times and phone numbers that are written like one.
import ../amounts/unit { Unit }
import ./currencies { coded }
import ./ends { WrittenEnd, read_end }
import ./meanings { is_date_or_time }
import ./scope { Scope }
import ./tokens { Token, text_at }

pub fn is_a_date_or_time(end: WrittenEnd, tokens: [Token]) -> Bool {
  if not end.amount.measure.is_plain() { return false }

  (digits, after) = (tokens[end.lead.start].text, tokens[end.next..])
  is_date_or_time(tokens, end.lead.start, end.next)
    or (digits.size > 1 and digits[0] == '0' and digits[1].is_digit())
    or (text_at(after, 0), text_at(after, 1), text_at(after, 2)) is (
      "o'clock" | "o’clock" | "noon",
      _,
      _,
    )
      | ("a" | "p", ".", "m")
      | ("in", "the", "morning" | "afternoon" | "evening")
}

// Whether two bare numbers are years, or are in dates such as "1/8 to 10" and "1/8 to 12/1".
pub fn are_dates(first: WrittenEnd, second: WrittenEnd, tokens: [Token]) -> Bool {
  (is_year(tokens[first.lead.start]) and is_year(tokens[second.lead.start]))
    or [first.next - 3, second.next - 1].any(at => begins_month_and_day(tokens, at))
}

fn begins_month_and_day(tokens: [Token], at: Int) -> Bool {
  at >= 0
    and tokens[at..] is [month, slash, day, ..]
    and month.text.to_int() is some(1..=31)
    and slash.text == "/"
    and month.span.touches(slash.span)
    and day.kind == :number
    and Unit.spelled(text_at(tokens, at - 1))?.is_currency() != true
}

fn is_year(token: Token) -> Bool { token.text.to_int() is some(1900..=2099) }

// After a word, 800-1200 is a phone number unless it has units, or is round figures of something.
// A time has to be in round figures too, because of "call 555-1234 nights".
pub fn is_no_phone_number(earlier: [Token], tokens: [Token]) -> Bool {
  [low, _, high, ..] = tokens else return false
  end = read_end(tokens, 2) else return false
  if high.text.starts_with("0") or text_at(tokens, 3) == "in" { return false }

  // The code is the range's in "USD 800-1200", but not in "$90 USD 555-1234".
  code = earlier.size - 1
  if coded(earlier[code].text) is not none and earlier[..code].last()?.kind != :number {
    return true
  }

  measure = end.amount.measure
  is_round = low.text.ends_with("0") and high.text.ends_with("0")
  if measure.is_plain() { return is_round and end.is_count(tokens, Scope()) }
  is_round or not (measure.is_count() or measure.dimension(:time) == 1)
}

// "Three-four hours" is a range, but "seven-thirty" is a time and "two-fifty dollars" one price.
// `tokens` begin with the second number.
pub fn is_range_in_words(low: Int, high: Int, tokens: [Token]) -> Bool {
  end = read_end(tokens, 0) else return false
  if end.amount.measure.has_money() and low < 10 <= high { return false }
  low < high and (not end.is_bare() or end.is_count(tokens, Scope()))
}
