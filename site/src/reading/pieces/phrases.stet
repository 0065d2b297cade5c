// Reads the phrases that stand for an amount or its units, such as "40 dollars a day".
import ../../amounts/measure { Measure }
import ../../amounts/number { Number }
import ../../amounts/quantity { Quantity }
import ../../amounts/range { Range }
import ../../amounts/unit { Unit }
import ../tokens/tokens { Token, text_at }
import ../vocabulary/currencies { code_after, coded, in_currency }
import ../vocabulary/dashes
import ../vocabulary/words
import ./numerals { read_numeral }

// What was read, and the position of the token after it.
pub data Phrase<T> { value: T, next: Size }

// What an amount begins with, which is its number and any currency's sign.
pub data Lead { start: Size, currency: Unit?, count: Number, next: Size }

// `is_name` says whether a name begins at a position.
pub fn read_amount(tokens: [Token], at: Size, is_name: fn(Size) -> Bool) -> Phrase<Quantity>? {
  lead = try read_lead(tokens, at)

  // "Half a dozen rolls" may be half of a line that's called "dozen rolls".
  is_a_dozen = tokens[at].text is "a" | "half" and tokens[lead.next - 1].text == "dozen"
  if is_a_dozen and is_name(lead.next - 1) { return none }

  read_rest(tokens, at, Range(lead.count), read_units(tokens, lead))
}

// If it `borrows_units`, as the first end of "1/2 to 1 cup" does, a fraction needs none of its own.
pub fn read_lead(tokens: [Token], at: Size, borrows_units: Bool = false) -> Lead? {
  currency = leading_currency(tokens, at)
  count = try if currency is none {
    read_count(tokens, at, borrows_units: borrows_units)
  } else {
    read_money(tokens, at + 1)
  }

  Lead { start: at, currency, count: count.value, next: count.next }
}

// An amount's units, as far as any rate.
pub fn read_units(tokens: [Token], lead: Lead) -> Phrase<Measure> {
  if lead.currency is some(unit) {
    word = text_at(tokens, lead.next)
    is_repeated = (Unit.spelled(word) == unit and coded(word) is none) or word == "dollars"
    Phrase { value: Measure(unit), next: if is_repeated { lead.next + 1 } else { lead.next } }
  } else if is_preposition(tokens, lead.next) {
    Phrase { value: Measure {}, next: lead.next }
  } else {
    read_unit(tokens, lead.next) else Phrase { value: Measure {}, next: lead.next }
  }
}

// Reads what follows the units of the amount at `start`. Unless it `has_parts`, nothing is added
// for an "and a half" or for the "30 min" of "1 hour 30 min".
pub fn read_rest(
  tokens: [Token],
  start: Size,
  count: Range,
  units: Phrase<Measure>,
  has_parts: Bool = true,
) -> Phrase<Quantity> {
  // A code can come before the rest of a rate or after it, as in "$90 a night CAD".
  if code_after(tokens, start, units.next, units.value) is some(code) {
    rest = finish_amount(tokens, count, Phrase { ..units, next: units.next + 1 }, has_parts)
    return Phrase { ..rest, value: in_currency(rest.value, code) }
  }

  amount = finish_amount(tokens, count, units, has_parts)
  code = code_after(tokens, start, amount.next, amount.value.measure) else return amount
  Phrase { value: in_currency(amount.value, code), next: amount.next + 1 }
}

// Reads "a day and a half" or "hour and a quarter", which have no number.
pub fn read_unit_and_a_part(tokens: [Token], at: Size) -> Phrase<Quantity>? {
  start = if tokens[at].text is "a" | "an" { at + 1 } else { at }
  if text_at(tokens, start + 1) != "and" { return none }

  units = try read_unit(tokens, start)
  if part_after(tokens, units) is none { return none }
  finish_amount(tokens, Range(Number(1)), units, true)
}

fn finish_amount(
  tokens: [Token],
  count: Range,
  units: Phrase<Measure>,
  has_parts: Bool,
) -> Phrase<Quantity> {
  part = part_after(tokens, units)
  measure =
    with_rates(tokens, if part is none { units } else { Phrase { ..units, next: units.next + 3 } })
  number = if has_parts and part is some(extra) { count.plus(Range(extra)) } else { count }
  if per_several(tokens, number, measure) is some(rate) { return rate }
  amount = Phrase { value: Quantity(number, measure.value), next: measure.next }
  if has_parts { with_smaller_parts(tokens, amount) } else { amount }
}

// Reads the rest of "$20 every 2 weeks" or "8 L/100 km". Any other slash is left to divide, as it
// does in "12 days/100 days" and "$120/3 days".
fn per_several(tokens: [Token], number: Range, units: Phrase<Measure>) -> Phrase<Quantity>? {
  [link, first, ..] = tokens[units.next..] else return none
  is_per_hundred = link.is_joining_slash() and first.text == "100" and link.span.touches(first.span)
  if units.value.is_plain() or not (link.text is "per" | "every" or is_per_hundred) { return none }

  several = try read_counts(tokens, units.next + 1)
  below = try read_unit(tokens, several.next)
  cancels =
    below.value.terms.any(term => units.value.terms.any(own => own.unit.kind == term.unit.kind))
  if cancels or is_preposition(tokens, several.next) { return none }

  rate = with_rates(tokens, Phrase { ..below, value: units.value.per(below.value) })
  Phrase { value: Quantity(try number.over(several.value), rate.value), next: rate.next }
}

// Reads "and a half" or "and a quarter". That's of something else in "3 days and a half hour",
// "2 hours and a quarter of an hour" and "$50 and a half tank of gas".
fn part_after(tokens: [Token], units: Phrase<Measure>) -> Number? {
  [link, one, word, ..] = tokens[units.next..] else return none
  part = try words.added_part(link.text, one.text, word.text)

  after = units.next + 3
  is_of_a_thing =
    text_at(tokens, after) == "of" or (is_noun(tokens, after) and read_rate(tokens, after) is none)
  has_own_unit = (read_unit(tokens, after) is not none and text_at(tokens, after) != "in")
    or units_of_whole(tokens, after)?.belongs_with(units.value) == true
  if has_own_unit or (units.value.has_money() and is_of_a_thing) { none } else { part }
}

// The units in "of an hour" or "of 8 miles".
fn units_of_whole(tokens: [Token], at: Size) -> Measure? {
  if text_at(tokens, at) != "of" { return none }
  is_one = text_at(tokens, at + 1) is "a" | "an"
  read_unit(tokens, if is_one { at + 2 } else { (try read_count(tokens, at + 1)).next })?.value
}

// Adds the rest of "5 ft 10 in" or "1 hour 30 min".
fn with_smaller_parts(tokens: [Token], take start: Phrase<Quantity>) -> Phrase<Quantity> {
  var whole = start
  while read_counts(tokens, whole.next) is some(count)
      and read_unit(tokens, count.next) is some(units) {
    is_smaller = units.value.size().over(whole.value.measure.size())?.is_fraction() == true
    if not is_smaller or read_rate(tokens, units.next) is not none { break }
    sum = (copy whole.value).plus(Quantity(count.value, units.value)) catch _ { break }
    whole = Phrase { value: sum, next: units.next }
  }

  whole
}

// Reads units that have no number, such as "square feet" or "km per hour".
pub fn read_measure(tokens: [Token], at: Size) -> Phrase<Measure>? {
  with_rates(tokens, try read_unit(tokens, at))
}

fn leading_currency(tokens: [Token], at: Size) -> Unit? {
  text = text_at(tokens, at)
  unit = try Unit.spelled(text)
  is_before_number = tokens.get(at + 1) is some(next) and next.kind == :number
  is_sign = tokens[at].kind == :sign or text.size == 3
  if unit.is_currency() and is_sign and is_before_number { unit } else { none }
}

// "in" after a number means inches, except as in "5 in the van" or "0.2 in %".
fn is_preposition(tokens: [Token], at: Size) -> Bool {
  next = tokens.get(at + 1) else return false
  tokens[at].text == "in"
    and not (tokens[at - 1].kind == :number and tokens[at - 1].span.touches(tokens[at].span))
    and (next.text == "%" or (next.kind == :word and not words.is_link(next.text)))
}

fn read_count(tokens: [Token], at: Size, borrows_units: Bool = false) -> Phrase<Number>? {
  token = try tokens.get(at)
  if read_fraction(tokens, at, borrows_units) is some(fraction) { return fraction }

  digits: Number? = if token.kind == :number { try read_number(token) } else { none }
  count = try read_numeral(tokens, at, digits)
  if read_fraction(tokens, count.next, borrows_units) is some(part) and part.value.is_fraction() {
    return Phrase { ..part, value: count.value.plus(part.value) }
  }

  count
}

// A number within an amount can be a range, as in "$60 every 2-3 weeks" or "5 ft 8-10 in".
fn read_counts(tokens: [Token], at: Size) -> Phrase<Range>? {
  low = try read_count(tokens, at)
  if tokens[low.next - 1..] is [before, joint, after, ..]
      and (joint.text == "to" or dashes.is_tight(before, joint, after))
      and read_count(tokens, low.next + 1) is some(high)
      and low.value.is_below(high.value) {
    return Phrase { value: Range.between(low.value, high.value), next: high.next }
  }

  Phrase { value: Range(low.value), next: low.next }
}

// Reads what follows a currency's sign.
fn read_money(tokens: [Token], at: Size) -> Phrase<Number>? {
  number = try read_number(tokens[at])
  factor = words.price_multiplier(text_at(tokens, at + 1))
    else return Phrase { value: number, next: at + 1 }
  Phrase { value: number.times(Number(factor)), next: at + 2 }
}

// Reads ½, or the 1/2 of "1/2 cup". With no unit after it, 1/2 is left to be a division.
fn read_fraction(tokens: [Token], at: Size, borrows_units: Bool) -> Phrase<Number>? {
  if words.fraction(text_at(tokens, at)) is some((top, bottom)) {
    return Phrase { value: try Number(top).over(Number(bottom)), next: at + 1 }
  }

  [above, slash, below, ..] = tokens[at..] else return none
  is_tight =
    slash.is_joining_slash() and above.span.touches(slash.span) and slash.span.touches(below.span)
  if not is_tight { return none }

  has_unit = read_unit(tokens, at + 3) is not none
  if not has_unit and not borrows_units { return none }
  value = try (try read_number(above)).over(try read_number(below))
  if has_unit or value.is_fraction() { Phrase { value, next: at + 3 } } else { none }
}

// Commas have to group the digits in threes, since "3,50" could mean several things.
fn read_number(token: Token) -> Number? {
  if token.kind != :number { return Number(try words.number(token.text)) }

  (whole, fraction) = token.text.cut('.')
  groups = whole.split(',').list()
  is_grouped = groups.size == 1
    or (groups[0].size <= 3 and groups[0] != "0" and groups[1..].all(group => group.size == 3))
  if not is_grouped or (fraction else "").has(',') { return none }
  Number.parse(token.text.replace(",", ""))
}

fn read_unit(tokens: [Token], at: Size) -> Phrase<Measure>? {
  // A sign that comes before a number begins the next amount.
  if leading_currency(tokens, at) is not none { return none }

  word = text_at(tokens, at)
  (prefix, hyphenated) = word.cut('-')
  power = match prefix {
    "square" | "sq" => 2
    "cubic" | "cu" => 3
    else => 1
  }

  // These may be written "sq ft", "sq. ft" or "sq-ft".
  last = if hyphenated is not none {
    at
  } else if text_at(tokens, at + 1) == "." {
    at + 2
  } else {
    at + 1
  }

  if power > 1 and Unit.spelled(hyphenated else text_at(tokens, last)) is some(unit) {
    return Phrase { value: Measure(unit, power: power), next: last + 1 }
  }

  if word is "fl" | "fluid" and Unit.spelled(text_at(tokens, at + 1)) == :ounce {
    return Phrase { value: Measure(:fluid_ounce), next: at + 2 }
  }

  if word is "degree" | "degrees" | "°" { return read_unit(tokens, at + 1) }
  measure = try words.measure(word)
  exponent = exponent_after(tokens, at) else return Phrase { value: measure, next: at + 1 }
  Phrase { value: measure.power(exponent), next: at + 3 }
}

// The 2 of "20 m^2" is only the unit's, but that of "105%^2" is the whole amount's.
fn exponent_after(tokens: [Token], at: Size) -> Int? {
  [unit, caret, digit, ..] = tokens[at..] else return none
  is_tight = unit.kind == :word and caret.text == "^" and unit.span.touches(caret.span)
  if is_tight and digit.text.size == 1 { digit.text.to_int() } else { none }
}

// Adds each "a day", "per hour" or "each" that follows some units.
fn with_rates(tokens: [Token], units: Phrase<Measure>) -> Phrase<Measure> {
  var whole = copy units
  if units.value.is_plain() { whole = period_after_nouns(tokens, units.next) else whole }

  while read_rate(tokens, whole.next) is some(rate) {
    // "4 each" and "12 monthly payments" are plain numbers.
    is_about_things = rate.value.is_just(:item) or words.period(tokens[whole.next].text) is not none
    if whole.value.is_plain() and is_about_things { break }

    // Only a sum of money can be for a dozen. In "$2 each a dozen boxes", that's the count.
    is_sum = whole.value.has_money() and not whole.value.is_rate()
    if not is_sum and begins_dozen(tokens, whole.next) { break }
    whole = Phrase { value: whole.value.per(rate.value), next: rate.next }
  }

  whole
}

// Reads the rest of "2 iced coffees a day" or "3 times a week".
fn period_after_nouns(tokens: [Token], start: Size) -> Phrase<Measure>? {
  for at in start..start + 2 {
    if not is_noun(tokens, at) and text_at(tokens, at) != "times" { return none }
    if read_period(tokens, at + 1) is some(period) { return period }
  }

  none
}

// Reads a phrase such as "per month", as the measure of so many each month.
pub fn read_period(tokens: [Token], at: Size) -> Phrase<Measure>? {
  rate = try read_rate(tokens, at)
  if rate.value.dimension(:time) != 1 { return none }
  Phrase { ..rate, value: rate.value.power(-1) }
}

// Reads a phrase such as "a day" or "per box", as the units that go below the line.
pub fn read_rate(tokens: [Token], at: Size) -> Phrase<Measure>? {
  word = text_at(tokens, at)
  if words.period(word) is some(unit) { return Phrase { value: Measure(unit), next: at + 1 } }

  is_slash = word == "/" and tokens[at].is_joining_slash()
  if not is_slash and word is not "a" | "an" | "per" | "each" | "every" | "apiece" { return none }
  if not is_preposition(tokens, at + 1) and read_unit(tokens, at + 1) is some(unit) { return unit }
  if word is "each" | "apiece" { return Phrase { value: Measure(:item), next: at + 1 } }

  // In "$90 / peple" the word is a misspelled name, and in "$3/box" it isn't.
  is_item =
    is_noun(tokens, at + 1) and (not is_slash or tokens[at].span.touches(tokens[at + 1].span))
  if is_item { Phrase { value: Measure(:item), next: at + 2 } } else { none }
}

// As in "2 big strong men".
const max_describing_words = 2

// Finds what an amount is of in the tokens after it, if that's one of the words that are wanted.
pub fn noun_among(tokens: [Token], is_wanted: fn(Str) -> Bool) -> Text? {
  for passed, token in tokens {
    if is_wanted(token.text) { return token.text }
    describes = token.kind == :word and words.may_name_a_thing(token.text)
    if passed == max_describing_words or not describes { break }
  }

  none
}

fn is_noun(tokens: [Token], at: Size) -> Bool {
  tokens.get(at) is some(token)
    and token.kind == :word
    and not words.is_link(token.text)
    and words.number(token.text) is none
    and not begins_dozen(tokens, at)
}

fn begins_dozen(tokens: [Token], at: Size) -> Bool {
  (text_at(tokens, at), text_at(tokens, at + 1), text_at(tokens, at + 2)) is ("a", "dozen", _)
    | ("half", "a", "dozen")
    | ("a", "half", "dozen")
}
