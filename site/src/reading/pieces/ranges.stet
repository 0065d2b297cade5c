// Reads a range, such as $400-$600 or "3 to 4 hours", as one amount, and tells it from a sum.
import ../../amounts/number { Number }
import ../../amounts/quantity { Quantity }
import ../refusals/odd_prices { has_doubtful_scale }
import ../scope { Scope }
import ../tokens/tokens { Token, text_at }
import ../vocabulary/dashes
import ../vocabulary/dates { are_dates, is_date_or_time_end }
import ../vocabulary/words
import ./ends { WrittenEnd, read_end }
import ./phrases { Phrase, read_amount }
import ./piece { Meaning, Piece }

// What comes between the ends. An en dash with a space beside it is `spaced`.
type Joint = word | dash | spaced

// `earlier` are the pieces before the token. A range takes in the word that opens it, so that
// nothing comes between it and an operator in "$45 x between 3 and 4 hours".
pub fn range_at(tokens: [Token], at: Size, earlier: [Piece], scope: Scope) -> Phrase<Meaning>? {
  if at == tokens.size or scope.name_at(tokens, at) is not none { return none }
  if tokens[at].text is not "between" | "from" { return range_from(tokens, at, earlier, scope) }

  start = past_hedges(tokens, at + 1)
  if start == tokens.size or scope.name_at(tokens, start) is not none { return none }
  range = try range_from(tokens, start, [], scope)

  // "Between" divides before one number, and so it does in "$600 between 2-3 people".
  may_divide = tokens[at].text == "between"
    and range.value is :operand(:amount(amount))
    and amount.measure.is_plain()
  has_and = tokens[start..range.next].any(token => token.text == "and")
  if may_divide and (not has_and or may_be_shared_out(earlier)) { none } else { range }
}

// The token that a range's first end begins with, after any minus.
pub fn first_figure_in(range: [Token]) -> Token {
  range.first_where(
    token => token.text is not "between" | "from"
      and not dashes.can_negate(token.text)
      and not words.is_hedge(token.text)
  ) else panic("a range has an end")
}

// As in "$600 between 2 and 3 people", but not "tape $12, between 2 and 3 rolls".
fn may_be_shared_out(earlier: [Piece]) -> Bool {
  last = earlier.last_where(piece => not piece.is_word()) else return false
  last.meaning is :operand(_) | :close | :operator(:split) and not last.is_rate()
}

fn range_from(tokens: [Token], at: Size, earlier: [Piece], scope: Scope) -> Phrase<Meaning>? {
  start = if is_minus_on_figure(tokens, at) and can_only_negate(tokens[at], earlier) {
    at + 1
  } else {
    at
  }

  first = try read_end(tokens, start, is_first: true)
  joint = try joint_after(first, tokens[..at], tokens)

  // The hour belongs to what's before it in "half of an hour" and "($30 + $10) an hour".
  is_taken = earlier.last()?.meaning is some(:operand(_) | :close | :operator(:of))
  if is_taken and first.has_article(tokens) { return none }

  // Beside a dash, a minus is arithmetic, as in -$20-$50.
  restart = if is_minus_on_figure(tokens, joint.next) { joint.next + 1 } else { joint.next }
  if joint.value != :word and (start > at or restart > joint.next) { return none }
  if scope.name_at(tokens, restart) is not none { return none }

  written = try read_end(tokens, restart)
  if not may_be_ends(first, joint.value, written, tokens, scope) { return none }

  second = written.after(first, tokens)
  if joint.value != :word and is_in_arithmetic(tokens, at, second.next, earlier) { return none }

  low = signed(first.amount_beside(second, tokens), start > at)
  high = signed(second.amount_beside(first, tokens), restart > joint.next)
  scale = if first.scale(tokens) < second.scale(tokens) { second.scale(tokens) } else { 1 }
  range = try range_between(low, joint.value, high, scale)
  Phrase { value: odd_price_in(first, tokens[restart..]) else range, next: second.next }
}

fn is_minus_on_figure(tokens: [Token], at: Size) -> Bool {
  tokens[at..] is [minus, next, ..] and dashes.is_minus_on(minus, next.span)
}

// The minus subtracts in "$90 -$20 to $50", and is only a dash in "truck-$400 to $600".
fn can_only_negate(minus: Token, earlier: [Piece]) -> Bool {
  if earlier.last() is some(word) and word.is_word() and word.span.touches(minus.span) {
    return false
  }

  earlier.last_where(piece => piece.meaning != :word)?.meaning is none | some(:open | :operator(_))
}

fn signed(take amount: Quantity, is_negative: Bool) -> Quantity {
  if is_negative { amount.negated() } else { amount }
}

// "$4-5 dozen" is no clearer than "$5 dozen".
fn odd_price_in(first: WrittenEnd, second: [Token]) -> Meaning? {
  is_price = first.lead.currency is not none and second[0].kind == :number
  if not is_price or not has_doubtful_scale(second) { return none }
  :bad_range(:odd_price("{second[0].text} {second[1].text}"))
}

// Reads an amount of either kind, whatever names there are.
pub fn read_amount_or_range(tokens: [Token], at: Size) -> Phrase<Quantity>? {
  if range_at(tokens, at, [], Scope()) is some(range) and range.value is :operand(:amount(amount)) {
    return Phrase { value: amount, next: range.next }
  }

  read_amount(tokens, at, _ => false)
}

// Most lines have no joint, and needn't be tried for a range at each token.
pub fn may_have_range(tokens: [Token]) -> Bool {
  tokens.any(token => token.text == "between" or words.is_range_joint(token.text))
}

fn joint_after(first: WrittenEnd, opening: [Token], tokens: [Token]) -> Phrase<Joint>? {
  [before, link, after, ..] = tokens[first.next - 1..] else return none
  match link.text {
    "to" => Phrase { value: :word, next: past_hedges(tokens, first.next + 1) }
    "and" if follows_between(opening) => Phrase {
      value: :word,
      next: past_hedges(tokens, first.next + 1),
    }
    _ if dashes.is_tight(before, link, after) => Phrase { value: :dash, next: first.next + 1 }
    _ if dashes.kind_of(link.text) == :en_dash => Phrase { value: :spaced, next: first.next + 1 }
    else => none
  }
}

fn follows_between(before: [Token]) -> Bool {
  before.last_where(token => not words.is_hedge(token.text))?.text == "between"
}

fn past_hedges(tokens: [Token], start: Size) -> Size {
  var at = start
  while words.is_hedge(text_at(tokens, at)) { at += 1 }
  at
}

fn may_be_ends(
  first: WrittenEnd,
  joint: Joint,
  second: WrittenEnd,
  tokens: [Token],
  scope: Scope,
) -> Bool {
  if joint == :spaced {
    return first.units.value.has_money() and second.units.value.has_money()
  }

  if is_date_or_time_end(first, tokens) or is_date_or_time_end(second, tokens) { return false }

  // "An hour" is an end in "30 min to an hour", but "a day" isn't in "5 min to a day care".
  if first.has_article(tokens) or second.has_article(tokens) {
    is_described = tokens.get(second.next) is some(next)
      and next.kind == :word
      and words.may_name_a_thing(next.text)
    return first.units.value.belongs_with(second.units.value)
      and not (second.has_article(tokens) and is_described)
  }

  // As in "room 2-$90".
  if not second.is_bare() { return not first.is_bare() or second.lead.currency is none }

  // As in "$20 to 30 people" or "$20 to 45 Elm Street".
  is_count = second.is_count(tokens, scope)
  if second.has_noun(tokens, words.is_street) { return false }
  if not first.is_bare() { return not is_count }

  // With a dash, bare numbers need a plural, or else a period as in "2-3 a day".
  is_count
    or second.amount.measure.is_rate()
    or (joint == :word and not are_dates(first, second, tokens))
}

// Whether a sign touches either side of what's from `start` to `end`, as in 12*40-500.
fn is_in_arithmetic(tokens: [Token], start: Size, end: Size, earlier: [Piece]) -> Bool {
  if tokens[end - 1..] is [last, sign, ..] and last.span.touches(sign.span) and is_sign(sign) {
    return true
  }

  [sign, first, ..] = tokens[max(start - 1, 0)..=start] else return false
  if not sign.span.touches(first.span) or not is_sign(sign) { return false }

  // The sign is only punctuation in "movers-$400-$600" and "w/$20-$30 tip".
  if earlier.last()?.span != sign.span { return false }
  not (earlier[..earlier.size - 1].last() is some(word)
    and word.is_word()
    and word.span.touches(sign.span))
}

fn is_sign(token: Token) -> Bool {
  (token.kind == :sign or token.text == "x")
    and words.operator(token.text) is some(operator)
    and operator != :at
}

// `scale` is that of a closing "k". This is none if the second amount is no larger.
fn range_between(low: Quantity, joint: Joint, high: Quantity, scale: Int) -> Meaning? {
  if not low.measure.belongs_with(high.measure) {
    // The dash subtracts in "$5-10%", and any other mixture breaks as a subtraction would.
    is_mixed = joint == :word or (low.measure.has_money() and high.measure.has_money())
    if not is_mixed or not low.count().low.is_below(high.count().low) { return none }
    return :bad_range(:mixed_ends(low.measure, high.measure))
  }

  if not low.size.low.is_below(high.size.low) { return none }

  scaled = low.size.scaled(Number(scale))
  is_scaled = low.measure == high.measure and scaled.low.is_below(high.size.low)
  :operand(:amount(Quantity {
    ..low,
    size: high.size.joined(if is_scaled { scaled } else { low.size }),
  }))
}
