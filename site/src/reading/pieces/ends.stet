// Reads the ends of a range, and gives both the units that are written once, as in "$40-60 a day".
import ../../amounts/measure { Measure }
import ../../amounts/number { Number }
import ../../amounts/quantity { Quantity }
import ../../amounts/range { Range }
import ../scope { Scope }
import ../tokens/tokens { Token, text_at }
import ../vocabulary/currencies { coded }
import ../vocabulary/words
import ./phrases { Lead, Phrase, noun_among, read_lead, read_rest, read_units }

// One end of a range, before it borrows anything from the other. `units` are those before any rate,
// and `next` is the token after it.
pub data WrittenEnd { lead: Lead, units: Phrase<Measure>, amount: Quantity, next: Size }

pub fn read_end(tokens: [Token], at: Size, is_first: Bool = false) -> WrittenEnd? {
  number = read_lead(tokens, at, borrows_units: is_first)
  lead = try (with_article(tokens, at, number) else number)
  WrittenEnd(tokens, lead, read_units(tokens, lead))
}

// Reads all but the unit of "an hour", "half an hour" or "a quarter of an hour".
fn with_article(tokens: [Token], at: Size, number: Lead?) -> Lead? {
  (count, article) = if number is some(share) {
    is_share = share.currency is none and share.count.is_fraction()
    if not is_share or text_at(tokens, share.next) != "of" { return none }
    (share.count, share.next + 1)
  } else if text_at(tokens, at) == "half" {
    (Number(1).halved(), at + 1)
  } else {
    (Number(1), at)
  }

  if text_at(tokens, article) is not "a" | "an" { return none }
  lead = Lead { start: at, currency: none, count, next: article + 1 }
  if read_units(tokens, lead).value.is_plain() { none } else { lead }
}

pub fn WrittenEnd.has_article(self, tokens: [Token]) -> Bool {
  tokens[@lead.next - 1].text is "a" | "an"
}

fn WrittenEnd.new(tokens: [Token], take lead: Lead, take units: Phrase<Measure>) -> WrittenEnd {
  amount = read_rest(tokens, lead.start, Range(lead.count), units)
  WrittenEnd { lead, units, amount: amount.value, next: amount.next }
}

pub fn WrittenEnd.is_bare(self) -> Bool { @units.value.is_plain() }

// Whether a plural follows its number, as in "30 large boxes". "Times" is none in "3-10 times 2".
pub fn WrittenEnd.is_count(self, tokens: [Token], scope: Scope) -> Bool {
  next = @lead.next + 1
  is_factor = text_at(tokens, @lead.next) == "times"
    and (read_lead(tokens, next) is not none
      or scope.name_at(tokens, next) is not none
      or text_at(tokens, next) == "(")
  not is_factor and @has_noun(tokens, words.names_several_things)
}

// The boxes aren't what the number is of in "$50-80 on boxes".
pub fn WrittenEnd.has_noun(self, tokens: [Token], is_wanted: fn(Str) -> Bool) -> Bool {
  noun = noun_among(tokens[@lead.next..], word => is_wanted(word) or words.begins_a_remark(word))
  noun is some(word) and not words.begins_a_remark(word)
}

// The second end is read as if the first's units were written on it too, unless it has its own. So
// the "each" of "$2-3 each" is part of a price.
pub fn WrittenEnd.after(take self, first: WrittenEnd, tokens: [Token]) -> WrittenEnd {
  (own, other) = (@lead, first.lead)
  word = text_at(tokens, own.next)

  // Only the first end's sign shows that the second is a price in "$400k-1.2m".
  if other.currency is not none
      and own.currency is none
      and words.price_only_multiplier(word) is some(factor)
      and tokens[own.next - 1].span.touches(tokens[own.next].span) {
    lead = Lead { ..own, count: own.count.times(Number(factor)), next: own.next + 1 }
    return WrittenEnd(tokens, lead, Phrase { ..first.units, next: lead.next })
  }

  // Neither the code of "$400-600 CAD" nor the "in" of "$400-600 in 2027" is a unit of its own.
  has_no_unit = own.currency is none
    and ((first.units.value.is_just(:dollar) and coded(word) is not none)
      or (first.units.value.has_money() and word == "in"))
  has_bare_dollar_sign = tokens[own.start].text == "$" and tokens[other.start].text.ends_with("$")
  if not (@is_bare() or has_no_unit or has_bare_dollar_sign) { return self }

  next = if has_no_unit { own.next } else { @units.next }
  WrittenEnd(tokens, own, Phrase { ..first.units, next })
}

// Its amount, with any units, rate or currency code that only the other end has.
pub fn WrittenEnd.amount_beside(self, other: WrittenEnd, tokens: [Token]) -> Quantity {
  own = @amount.measure
  if own.is_rate() or (@has_code(tokens) and other.has_code(tokens)) { return @amount }

  measure = if own.is_plain() { other.units.value } else { own }
  units = Phrase { value: measure, next: other.units.next }
  read_rest(tokens, other.lead.start, @amount.count(), units, has_parts: false).value
}

fn WrittenEnd.has_code(self, tokens: [Token]) -> Bool {
  tokens[@lead.start..@next].any(token => coded(token.text) is not none)
}

// What the last word of its number multiplies by, as the "k" of "2k" does.
pub fn WrittenEnd.scale(self, tokens: [Token]) -> Int {
  words.price_multiplier(tokens[@lead.next - 1].text) else 1
}

// "Three-four hours" is a range, but "seven-thirty" is a time and "two-fifty dollars" one price.
// `tokens` begin with the second number.
pub fn is_hyphenated_range(low: Int, high: Int, tokens: [Token]) -> Bool {
  end = read_end(tokens, 0) else return false
  if end.amount.measure.has_money() and low < 10 <= high { return false }
  low < high and (not end.is_bare() or end.is_count(tokens, Scope()))
}
