// Makes one word of a span of days, as in "Jan 3-5" or "3 to 5 March", so that its dash is no minus
// and neither day is an amount.
import ./dashes
import ./ends { read_end }
import ./scope { Scope, key_of }
import ./tokens { Token, text_at }
import ./words

pub fn with_spans_of_days_as_words(take tokens: List<Token>) -> List<Token> {
  if not tokens.any(token => words.is_month(token.text)) { return tokens }

  var kept = List<Token>(), at: Size = 0
  while at < tokens.size {
    if span_end(tokens, at) is some(end) {
      span = tokens[at].span.through(tokens[end - 1].span)
      kept.push(Token { kind: :word, text: key_of(tokens[at..end]), span })
      at = end
    } else {
      kept.push(tokens[at])
      at += 1
    }
  }

  kept
}

// The position after a span that begins at a token. That may be the full stop of "Jan. 3-5".
fn span_end(tokens: [Token], at: Size) -> Size? {
  before = text_at(tokens, at - 1)
  follows_month = words.is_month(before)
  has_stop = follows_month and tokens[at].text == "."
  start = if has_stop { at + 1 } else { at }
  if follows_month
      and tokens[start..] is [first, last, ..]
      and is_day_and_month(first)
      and day_in(last.text) is not none {
    return start + 2
  }

  [first, joint, last, ..] = tokens[start..] else return none
  is_joint =
    dashes.can_join_days(joint.text) or joint.text is "to" | "through" | "thru" | "till" | "until"
  if not is_joint { return none }

  (low, high) = (try day_in(first.text), try day_in(last.text))
  is_tight = dashes.is_tight(first, joint, last)
  if not is_tight and high <= low { return none }

  after = text_at(tokens, start + 3)
  is_span = if follows_month {
    // As in "March 3 - 4 x $20".
    begins_calculation =
      joint.kind == :sign and not is_tight and words.operator(after) is not none | some(:minus)
    not begins_calculation and not is_an_amount(tokens, start + 2, is_tight and not has_stop)
  } else {
    words.is_month(after) and words.measure(before)?.has_money() != true
  }

  if is_span { start + 3 } else { none }
}

// What could be a span's last day is an amount in "March 3 - 5 boxes" and "in May. 3-4 hours". If
// it `is_joined` to its month, as in "Jan 3-5 night shift", only a price or a percentage is.
fn is_an_amount(tokens: [Token], at: Size, is_joined: Bool) -> Bool {
  end = read_end(tokens, at) else return false
  measure = end.amount.measure
  if end.lead.next > at + 1 or measure.has_money() or measure.is_just(:percent) { return true }
  not is_joined and (not measure.is_plain() or end.is_count(tokens, Scope()))
}

// Reads "3" or "3rd".
fn day_in(text: Str) -> Int? {
  has_ending = ["st", "nd", "rd", "th"].any(ending => text.ends_with(ending))
  day = try (if has_ending { text[..text.size - 2] } else { text }).parse_digits(10)
  if 1 <= day <= 31 { day } else { none }
}

// As the "30-Feb" of "Jan 30-Feb 2" is.
fn is_day_and_month(token: Token) -> Bool {
  (day, some(month)) = token.text.cut('-') else return false
  day_in(day) is not none and words.is_month(month)
}
