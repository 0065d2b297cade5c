// Finds the one calculation in a stretch of prose. Its tokens become pieces, those are gathered
// into runs, and the weightiest run is parsed.
import ../formula { Formula }
import ../highlight { Highlight }
import ../mistake { Mistake }
import ../pieces/meanings { pieces_of }
import ../pieces/piece { Piece }
import ../refusals/false_arithmetic { refuse_false_arithmetic }
import ../refusals/refusals {
  refuse_bad_formula, refuse_bad_pieces, refuse_bad_prices, refuse_empty_equation,
}
import ../refusals/split_numbers { refuse_split_numbers }
import ../scope { Scope }
import ../tokens/tokens { Token }
import ../vocabulary/words
import ./brackets { without_brackets }
import ./closing_off { with_closing_off }
import ./joined_discounts { with_discounts_taken_off }
import ./parser { parse }
import ./runs { runs_in }
import ./sizes { without_sizes }
import ./trailing_percentages { with_trailing_percentages_joined }

pub data Found {
  formula: Formula,
  // The pieces that the formula was parsed from.
  run: List<Piece>,
  highlights: List<Highlight>,
  // Whether it's negative for being written as "$50 off", or only adds such lines.
  is_off: Bool = false,
}

pub fn Found.uses(self, piece: Piece) -> Bool { @highlights.any(used => used.span == piece.span) }

// This is none if the tokens are only prose.
pub fn find(tokens: [Token], scope: Scope, is_equation: Bool) -> Found? {
  pieces = pieces_of(tokens, scope)
  refuse_bad_prices(tokens, pieces)
  has_amount = pieces.any(piece => piece.meaning is :operand(_) | :bad_number | :bad_range(_))
  if not is_equation and not has_amount { return none }
  refuse_bad_pieces(pieces)

  found = find_among(without_brackets(pieces, scope, is_equation), scope, is_equation) else {
    if is_equation { refuse_empty_equation(pieces) }
    return none
  }

  refuse_bad_formula(found, tokens, pieces, scope)
  with_closing_off(found, pieces, scope)
}

// The pieces are those of a line or of one pair of brackets, with no pair left among them.
pub fn find_among(pieces: [Piece], scope: Scope, is_equation: Bool) -> Found? {
  runs = runs_in(with_trailing_percentages_joined(pieces, scope), is_equation)
  refuse_false_arithmetic(runs, pieces)

  best = try weightiest(runs, pieces, is_equation)
  run = without_sizes(with_discounts_taken_off(runs[best]), runs[..best], pieces, scope)
  refuse_split_numbers(run, runs[best], pieces)

  highlights = run.flat_map(piece => piece.highlights).sorted_by(used => used.span.start)
  Found { formula: parse(run, scope), highlights, run }
}

// The position of the run that's the line's point. A tie breaks the line, unless it's only between
// bare numbers or remarks.
fn weightiest(runs: [List<Piece>], pieces: [Piece], is_equation: Bool) -> Size? {
  is_sentence = not is_equation
    and pieces.any(piece => piece.is_word() and not words.is_filler(piece.first.text))
  weights: List<Int?> =
    runs.map(run => if is_sentence and is_only_words(run) { none } else { weight(run) })

  most = try weights.filter_map(found => found).max()
  if weights.count(found => found == most) == 1 { return weights.find(most) }
  if most > plain_weight { fail Mistake.unrelated_amounts }
  none
}

// "Book the truck and hotel" and "one of us drives" aren't calculations.
fn is_only_words(run: [Piece]) -> Bool {
  if run is [only] and only.first.kind == :word and only.measure()?.is_plain() == true {
    return true
  }

  run.all(piece => match piece.meaning {
    :operand(:name(_, _)) => true
    :units(measure) => not measure.is_rate()
    :operator(_) => not piece.reaches_past_words() and piece.first.text != "times"
    else => false
  })
}

const plain_weight = 1

// Where a line has several runs, the weightiest is its point, as $30 is in "2 pizzas $30".
fn weight(run: List<Piece>) -> Int {
  [only] = run else return 5
  if only.first.text == "(" { return 0 }
  if only.meaning is :operand(:total(_)) { return 4 }

  measure = only.measure() else return 2
  if measure.has_money() { 5 } else if measure.is_plain() { plain_weight } else { 3 }
}
