// Reads a number that's written partly or wholly in words, such as "twenty-one" or "2 and a half".
import ../../amounts/number { Number }
import ../tokens/tokens { Token, text_at }
import ../vocabulary/words
import ./phrases { Phrase }

// No number below a trillion takes more words than this.
const max_words = 40
const scales = [100, 1_000, 1_000_000, 1_000_000_000]

// The words that could be part of a number, split at their hyphens. `token_ends` has the position
// after each token's last word.
type Numeral { parts: List<Text> = [], token_ends: List<Size> = [] }

// `digits` is the value of the first token, if that's in digits.
pub fn read_numeral(tokens: [Token], at: Size, digits: Number?) -> Phrase<Number>? {
  // This is asked at every word and every number, and few have anything to read.
  first_word = text_at(tokens, if digits is none { at } else { at + 1 })
  if not first_word.has('-') and not may_be_in_a_number(first_word) {
    return Phrase { value: try digits, next: at + 1 }
  }

  numeral = Numeral(tokens[at..])
  whole = if digits is some(value) {
    Phrase { value, next: 1 }
  } else if numeral.parts is ["a", "third" | "quarter", "of", ..] {
    Phrase { value: Number(1), next: 1 }
  } else {
    spelled = try numeral.whole(0, scales)
    Phrase { value: Number(spelled.value), next: spelled.next }
  }

  number = numeral.share(whole) else numeral.with_part(numeral.multiplied(numeral.with_part(whole)))

  // Neither "fifty-fifty" nor "twenty first" is a number.
  next = at + 1 + (try numeral.token_ends.find(number.next))
  if numeral.is_tens(number.next - 1) and words.is_ordinal(text_at(tokens, next)) { return none }
  Phrase { value: number.value, next }
}

fn Numeral.new(tokens: [Token]) -> Numeral {
  var numeral = Numeral {}
  for at, token in tokens {
    parts = token.text.split('-').list()
    belongs = (at == 0 and token.kind == :number) or parts.all(part => may_be_in_a_number(part))
    if at == max_words or not belongs { break }

    for part in parts { numeral.parts.push(part) }
    numeral.token_ends.push(numeral.parts.size)
  }

  numeral
}

fn may_be_in_a_number(word: Str) -> Bool {
  word is "a" | "and" | "half" | "of" | ","
    or (words.number(word) else words.multiplier(word) else words.denominator(word)) is not none
}

fn Numeral.word(self, at: Size) -> Str {
  if at < @parts.size { @parts[at] } else { "" }
}

fn Numeral.is_tens(self, at: Size) -> Bool {
  words.number(@word(at)) is some(value) and value >= 20
}

// Reads a number that uses no scale but those in `allowed`, which go from small to large.
fn Numeral.whole(self, at: Size, allowed: [Int]) -> Phrase<Int>? {
  scale = allowed.last() else return @below_a_hundred(at)
  smaller = allowed[..allowed.size - 1]

  // "Hundred and five" is a number, but the "hundred" of "a few hundred" isn't.
  if words.multiplier(@word(at)) == scale {
    return @with_rest(Phrase { value: scale, next: at + 1 }, allowed)
  }

  is_one = @word(at) == "a" and words.multiplier(@word(at + 1)) == scale
  count = if is_one { Phrase { value: 1, next: at + 1 } } else { try @whole(at, smaller) }
  if words.multiplier(@word(count.next)) != scale { return count }

  round = Phrase { value: count.value * scale, next: count.next + 1 }
  @with_rest(round, allowed) else round
}

// Adds what follows the largest of the scales, as "and five" does in "two hundred and five".
fn Numeral.with_rest(self, round: Phrase<Int>, allowed: [Int]) -> Phrase<Int>? {
  (scale, joint) = (allowed[allowed.size - 1], @word(round.next))
  start = if joint is "and" | "," { round.next + 1 } else { round.next }
  rest = try @whole(start, allowed[..allowed.size - 1])

  // There are two numbers in "two hundred and three hundred" and "two thousand, five boxes".
  after = @word(rest.next)
  is_another = words.multiplier(after) == scale
    or rest.value >= scale
    or (joint == "," and rest.value < 100)
    or (joint == "and" and after is "half" | "quarter")
  if is_another { none } else { Phrase { ..rest, value: round.value + rest.value } }
}

fn Numeral.below_a_hundred(self, at: Size) -> Phrase<Int>? {
  match @parts[at..] {
    ["a", "dozen", ..] => return Phrase { value: 12, next: at + 2 }
    ["half", "dozen", ..] => return Phrase { value: 6, next: at + 2 }
    ["half", "a", "dozen", ..] | ["a", "half", "dozen", ..] => return Phrase {
      value: 6,
      next: at + 3,
    }
    else => {}
  }

  value = try words.number(@word(at))
  if @is_tens(at) and words.number(@word(at + 1)) is some(ones) and 1 <= ones <= 9 {
    return Phrase { value: value + ones, next: at + 2 }
  }

  Phrase { value, next: at + 1 }
}

// Reads the "thirds" of "two thirds of".
fn Numeral.share(self, count: Phrase<Number>) -> Phrase<Number>? {
  parts = try words.denominator(@word(count.next))
  if @word(count.next + 1) != "of" { return none }
  Phrase { value: try count.value.over(Number(parts)), next: count.next + 1 }
}

fn Numeral.multiplied(self, take count: Phrase<Number>) -> Phrase<Number> {
  factor = words.multiplier(@word(count.next)) else return count
  Phrase { value: count.value.times(Number(factor)), next: count.next + 1 }
}

// The half is of a dozen in "two dozen and a half", but of a mile in "a hundred and a half miles".
fn Numeral.with_part(self, take count: Phrase<Number>) -> Phrase<Number> {
  part = words.added_part(@word(count.next), @word(count.next + 1), @word(count.next + 2))
    else return count

  last = @word(count.next - 1)
  whole = if last == "hundred" { 1 } else { words.multiplier(last) else 1 }
  Phrase { value: count.value.plus(Number(whole).times(part)), next: count.next + 3 }
}
