// Says what each word or phrase of a line could mean, before asking whether it fits a calculation.
import ../../amounts/measure { Measure }
import ../../amounts/number { Number }
import ../../amounts/quantity { Quantity }
import ../../amounts/range { Range }
import ../calculation/joined_discounts { discount_word_beside }
import ../formula { Total }
import ../highlight { Highlight, Role }
import ../scope { Scope }
import ../tokens/tokens { Token, text_at }
import ../vocabulary/dates { is_in_date_or_time, is_month_of_date }
import ../vocabulary/words
import ./articles { one_unit_at }
import ./dozens { price_dozens_singly }
import ./phrases { Phrase, read_amount, read_measure, read_period, read_unit_and_a_part }
import ./piece { Meaning, Piece }
import ./ranges { first_figure_in, may_have_range, range_at, read_amount_or_range }

pub fn pieces_of(tokens: [Token], scope: Scope) -> List<Piece> {
  var pieces = List<Piece>(), at: Size = 0
  has_joint = may_have_range(tokens)
  while at < tokens.size {
    range = if has_joint { range_at(tokens, at, pieces, scope) } else { none }
    phrase = range else meaning_at(tokens, at, pieces, scope)
    span = tokens[at].span.through(tokens[phrase.next - 1].span)
    highlights: List<Highlight> = [Highlight { span, role: role_of(phrase.value) }]
    is_amount = phrase.value is :operand(:amount(_))
    discount_word = if is_amount { discount_word_beside(tokens, at, phrase.next) } else { none }
    first = if range is none { tokens[at] } else { first_figure_in(tokens[at..]) }
    pieces.push(Piece { meaning: phrase.value, first, span, highlights, discount_word })
    is_factor = tokens[at].text is "half" | "twice" and phrase.next == at + 1
    if is_factor and is_amount {
      pieces.push(Piece { meaning: :operator(:of), first: tokens[at], span, highlights: [] })
    }

    at = phrase.next
  }

  for index in 0..pieces.size {
    if is_name_in_passing(pieces, index) { pieces[index].meaning = :word }
  }

  price_dozens_singly(edit pieces, tokens)
  pieces
}

// A name is only a word in "truck hire", "12 boxes" or "fuel $50".
fn is_name_in_passing(pieces: [Piece], at: Size) -> Bool {
  if pieces[at].meaning is not :operand(:name(_, _)) { return false }
  if is_month_of_date(pieces, at) { return true }

  before = pieces[..at].last()?.meaning else :open
  next = pieces.get(at + 1) else return before is :operand(_)
  before is :operand(_)
    or next.meaning is :operand(_)
    or (next.is_word() and before is not :operator(_))
}

table role_of(meaning: Meaning) -> Role {
  :operand(:name(_, _))    => :name
  :operand(:total(_))      => :total
  :operand(_) or :units(_) => :amount
  else                     => :operator
}

fn meaning_at(tokens: [Token], at: Size, earlier: [Piece], scope: Scope) -> Phrase<Meaning> {
  token = tokens[at]
  previous = earlier.last()?.meaning else :open

  // A divisor's name wins even over an amount such as "a day".
  is_divisor = at > 0 and tokens[at - 1].is_division_sign()
  if is_divisor and named_at(tokens, at, scope) is some(name) { return name }

  if read_unit_and_a_part(tokens, at) is some(amount) {
    return meant(:operand(:amount(amount.value)), amount.next)
  }

  if one_unit_at(tokens, at, earlier, scope) is some(amount) {
    return meant(:operand(:amount(amount.value)), amount.next)
  }

  // Even where x is a name, it multiplies in "3 x 4".
  is_link = words.is_link(token.text) and previous is :operand(_) | :close
  if not is_link and named_at(tokens, at, scope) is some(name) { return name }

  if read_amount(tokens, at, from => scope.name_at(tokens, from) is not none) is some(amount) {
    number_end = if token.kind == :word { amount.next } else { at + 1 }
    if amount.value.measure.is_plain() and is_in_date_or_time(tokens, at, number_end) {
      return meant(:word, number_end)
    }

    return meant(:operand(:amount(amount.value)), amount.next)
  }

  total_at(tokens, at, scope)
    else bare_share_at(tokens, at, scope)
    else percent_of_at(tokens, at)
    else suffix_at(tokens, at, previous)
    else short_with_at(tokens, at)
    else operator_at(tokens, at)
    else meant(lone_meaning(token), at + 1)
}

fn meant(meaning: Meaning, next: Size) -> Phrase<Meaning> { Phrase { value: meaning, next } }

fn named_at(tokens: [Token], at: Size, scope: Scope) -> Phrase<Meaning>? {
  name = try scope.name_at(tokens, at)
  meant(:operand(:name(name.value.line, name.value.text)), name.next)
}

fn lone_meaning(token: Token) -> Meaning {
  match token.text {
    "(" => :open
    ")" => :close
    "half" => :operand(:amount(Quantity { size: Range(Number(1).halved()) }))
    "twice" => :operand(:amount(Quantity { size: Range(Number(2)) }))
    else => if token.kind == :number { :bad_number } else { :word }
  }
}

// Reads "third of $1800", but not "third of March" or "first quarter of rent".
fn bare_share_at(tokens: [Token], at: Size, scope: Scope) -> Phrase<Meaning>? {
  if tokens[at].text is not "third" | "quarter" or text_at(tokens, at + 1) != "of" { return none }

  before = text_at(tokens, at - 1)
  is_in_a_series = words.is_ordinal(before) or before is "the" | "this" | "last" | "next" | "each"
  has_whole = scope.name_at(tokens, at + 2) is not none
    or read_amount_or_range(tokens, at + 2)?.value.measure.is_plain() == false
  if is_in_a_series or not has_whole { return none }

  size = try Number(try words.denominator(tokens[at].text)).inverse()
  meant(:operand(:amount(Quantity { size: Range(size) })), at + 1)
}

fn total_at(tokens: [Token], at: Size, scope: Scope) -> Phrase<Meaning>? {
  pair = words.total("{tokens[at].text} {text_at(tokens, at + 1)}")
  total = scope.total(try (pair else words.total(tokens[at].text)))
  next = if pair is none { at + 1 } else { at + 2 }

  units =
    read_measure(tokens, if words.is_conversion(text_at(tokens, next)) { next + 1 } else { next })
  if units is some(measure) and percent_of_at(tokens, next) is none {
    return meant(:operand(:total(Total { ..total, measure: measure.value })), measure.next)
  }

  meant(:operand(:total(total)), next)
}

// Reads "as % of" or "as a percentage of".
fn percent_of_at(tokens: [Token], at: Size) -> Phrase<Meaning>? {
  units = try conversion_at(tokens, at)
  if not units.value.is_just(:percent) or text_at(tokens, units.next) != "of" { return none }
  meant(:operator(:as_percent_of), units.next + 1)
}

pub fn conversion_at(tokens: [Token], at: Size) -> Phrase<Measure>? {
  if not words.is_conversion(text_at(tokens, at)) { return none }
  has_article = text_at(tokens, at) == "as" and text_at(tokens, at + 1) == "a"
  read_measure(tokens, if has_article { at + 2 } else { at + 1 })
}

fn suffix_at(tokens: [Token], at: Size, previous: Meaning) -> Phrase<Meaning>? {
  if tokens[at].text == "rounded" {
    return match text_at(tokens, at + 1) {
      "up" => meant(:change(:round(:ceiling)), at + 2)
      "down" => meant(:change(:round(:floor)), at + 2)
      else => meant(:change(:round(:half_up)), at + 1)
    }
  }

  if words.is_conversion(tokens[at].text) {
    target = try conversion_at(tokens, at)
    return meant(:change(:convert(target.value)), target.next)
  }

  if previous is not :operand(:name(_, _) | :total(_)) | :close { return none }
  if read_period(tokens, at) is some(period) { return meant(:units(period.value), period.next) }
  units = try read_measure(tokens, at)
  meant(:units(units.value), units.next)
}

// The slash in "w/" and "w/o" doesn't divide.
pub fn short_with_at(tokens: [Token], at: Size) -> Phrase<Meaning>? {
  [letter, slash, ..] = tokens[at..] else return none
  if letter.text != "w" or not slash.is_joining_slash() or not letter.span.touches(slash.span) {
    return none
  }

  if text_at(tokens, at + 2) == "o" {
    meant(:word, at + 3)
  } else {
    meant(:operator(:plus), at + 2)
  }
}

fn operator_at(tokens: [Token], at: Size) -> Phrase<Meaning>? {
  if words.operator("{tokens[at].text} {text_at(tokens, at + 1)}") is some(operator) {
    return meant(:operator(operator), at + 2)
  }

  meant(:operator(try words.operator(tokens[at].text)), at + 1)
}
