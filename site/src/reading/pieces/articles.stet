// Tells when "a" or "an" is the number of a unit, as in "for a week" and "a week at $40 a day". In
// "once a week" it says how often, and in "we leave in a week" it's only a word.
import ../../amounts/measure { Measure }
import ../../amounts/number { Number }
import ../../amounts/quantity { Quantity }
import ../../amounts/range { Range }
import ../scope { Scope }
import ../tokens/tokens { Token, text_at }
import ../vocabulary/words
import ./phrases { Phrase, read_measure, read_period }
import ./piece { Piece }
import ./ranges { read_amount_or_range }

// `earlier` are the pieces before the token.
pub fn one_unit_at(tokens: [Token], at: Size, earlier: [Piece], scope: Scope) -> Phrase<Quantity>? {
  if tokens[at].text is not "a" | "an" { return none }
  units = try read_measure(tokens, at + 1)

  if earlier.last()?.meaning is not some(:operator(_)) {
    price = try price_after(tokens, units.next, scope)
    is_name = (scope.name_at(tokens, at) else scope.name_at(tokens, at + 1)) is not none
    if is_name or says_how_often(earlier, units.value, price) { return none }
  }

  Phrase { value: Quantity(Range(Number(1)), units.value), next: units.next }
}

// The lines that would be the price in "a week at rate", but have no answer to tell that by.
pub fn missing_prices(tokens: [Token], scope: Scope) -> List<Size> {
  var lines = List<Size>()
  for at, token in tokens {
    if token.text is not "a" | "an" { continue }
    units = read_measure(tokens, at + 1) else continue
    start = price_start(tokens, units.next) else continue
    line = line_named_at(tokens, start, scope)?.value else continue
    if scope.measure_of_line(line) is none { lines.push(line) }
  }

  lines
}

fn price_start(tokens: [Token], link: Size) -> Size? {
  if words.operator(text_at(tokens, link)) != :at { return none }

  var at = link + 1
  while words.is_filler(text_at(tokens, at)) or text_at(tokens, at) == "(" { at += 1 }
  at
}

// The units of the price that follows an "at". They're empty if it's on a line with no answer, so
// that this line waits for that one.
fn price_after(tokens: [Token], link: Size, scope: Scope) -> Measure? {
  at = try price_start(tokens, link)
  named = line_named_at(tokens, at, scope)
  first = if named is some(line) {
    Phrase { value: scope.measure_of_line(line.value) else return Measure {}, next: line.next }
  } else {
    amount = try read_amount_or_range(tokens, at)
    Phrase { value: amount.value.measure, next: amount.next }
  }

  // A period may follow a name or a bracket, as in "($30 + $10) a day".
  end = if tokens[at - 1].text == "(" {
    at + 1 + (try tokens[at..].find_where(token => token.text == ")"))
  } else {
    first.next
  }

  price = first.value.times(read_period(tokens, end)?.value else Measure {})

  // A name has to be a rate, since in "a night at hotel" it may be a place.
  if price.has_money() and (named is none or price.is_rate()) { price } else { none }
}

fn line_named_at(tokens: [Token], at: Size, scope: Scope) -> Phrase<Size>? {
  if scope.name_at(tokens, at) is some(name) {
    return Phrase { value: name.value.line, next: name.next }
  }

  Phrase { value: try scope.total_line(try words.total(text_at(tokens, at))), next: at + 1 }
}

// Whether the clause so far has something that there could be so much of in each of these units.
fn says_how_often(earlier: [Piece], units: Measure, price: Measure) -> Bool {
  for at, piece in reverse earlier {
    (before, after) = (earlier[..at], earlier[at + 1..])
    word = piece.first.text
    if piece.measure() is some(measure) { return not measure.is_size_beside(price) }

    if piece.meaning is :operand(_) {
      if after.first()?.is_word() != true { return true }
    } else if piece.is_word() {
      if word is "once" | "thrice" and after.is_empty() { return true }
      if is_vague_amount(word, before) { return true }

      // A van is hired for the week in "a van a week at $40 a day".
      if words.is_vague_count(word) and not is_hire_rate(price, units) { return true }
    } else if ends_clause(piece, before) {
      return false
    }
  }

  false
}

// As in "several hours" or "an hour of help".
fn is_vague_amount(word: Str, before: [Piece]) -> Bool {
  words.measure(word) is not none
    and (words.is_plural(word) or before.last()?.first.text is some("a" | "an"))
}

// A price with no answer yet may turn out to be one.
fn is_hire_rate(price: Measure, units: Measure) -> Bool {
  price.is_plain()
    or price.terms.any(
      term => term.power < 0
        and (units.is_just(term.unit) or term.unit is :day | :night | :week | :month)
    )
}

// The full stop in "2 hrs. a day" belongs to the unit.
fn ends_clause(piece: Piece, before: [Piece]) -> Bool {
  if piece.first.text == "." { return before.last()?.measure()?.is_plain() != false }
  piece.meaning is not :operator(:of) | :open | :close
}
