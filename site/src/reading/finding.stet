// Finds the one calculation in a stretch of prose.
import ./charges { with_charges_joined }
import ./counts { drops_a_count }
import ./currencies { refuse_stray_codes }
import ./extents { drops_an_extent }
import ./foreign { refuse_unknown_currencies }
import ./formula { Formula }
import ./highlight { Highlight }
import ./meanings { pieces_of }
import ./mistake { Mistake }
import ./negatives { with_sign_settled }
import ./parser { parse }
import ./piece { Piece }
import ./prices { refuse_odd_prices }
import ./ranges { has_price_range, has_range_in_words, has_split_by_ratio }
import ./reductions { with_discounts_taken_off }
import ./runs { runs_in }
import ./scope { Scope }
import ./sizes { without_sizes }
import ./temperatures { converts_a_difference }
import ./tokens { Token }
import ./words

// A formula can nest as deeply as it's long, and this many pieces still fit on a browser's stack.
const max_pieces = 500

pub data Found {
  formula: Formula,
  // The pieces that the formula was parsed from.
  run: List<Piece>,
  highlights: List<Highlight>,
  // Whether it's negative for being written as "$50 off", or only adds such lines.
  is_off: Bool = false,
}

// This is none if the tokens are only prose.
pub fn find(tokens: [Token], scope: Scope, is_equation: Bool) -> Found? {
  pieces = pieces_of(tokens, scope)
  refuse_unknown_currencies(tokens, pieces)
  refuse_odd_prices(tokens)
  has_amount = pieces.any(piece => piece.meaning is :operand(_) | :bad_number | :bad_range(_))
  if not is_equation and not has_amount { return none }

  if pieces.count(piece => piece.meaning != :word) > max_pieces { fail Mistake.too_long }
  refuse_stray_codes(pieces)

  found = find_among(without_brackets(pieces, scope, is_equation), scope, is_equation)
  if found is none and is_equation {
    word = pieces.first_where(piece => piece.is_word()) else fail Mistake.unfinished("=")
    fail Mistake.unknown_name(word.first.text)
  }

  used = try found
  if drops_a_count(used.formula, used.highlights, pieces, tokens, scope) {
    fail Mistake.dropped_count
  }

  if drops_an_extent(used.formula, used.highlights, pieces, scope) { fail Mistake.dropped_extent }
  if converts_a_difference(used.formula, scope) { fail Mistake.converted_difference }
  refuse_other_sections(used.highlights, tokens, scope)
  with_sign_settled(used, pieces, scope)
}

// Where "Truck total" isn't a name, it would be wrong to give the total of some later section.
fn refuse_other_sections(highlights: [Highlight], tokens: [Token], scope: Scope) {
  for highlight in highlights {
    if highlight.role != :total { continue }
    at = tokens.partition_point(token => token.span.start < highlight.span.start)
    if tokens[at].text == "total" and scope.past_heading_ending(tokens[..at]) is some(heading) {
      fail Mistake.no_total_under(heading)
    }
  }
}

// Replaces each pair of brackets by one piece, from the inside out.
fn without_brackets(pieces: [Piece], scope: Scope, is_equation: Bool) -> List<Piece> {
  var flat = List<Piece>()
  for piece in pieces {
    flat.push(piece)
    if piece.meaning != :close { continue }
    open = flat.find_last_where(earlier => earlier.meaning == :open) else continue
    group = as_one_piece(flat[open..], scope, is_equation)
    flat.truncate(open)

    // There are no functions, and it would be wrong to read sqrt(16) as 16.
    if group.meaning != :word
        and flat.last() is some(word)
        and word.is_word()
        and word.span.touches(group.span) {
      fail Mistake.unknown_name(word.first.text)
    }

    if group.meaning != :word
        and flat.last() is some(factor)
        and factor.meaning is :operand(_)
        and factor.span.touches(group.span) {
      flat.push(Piece { ..group, meaning: :operator(:times), highlights: [] })
    }

    flat.push(group)
  }

  // A stray bracket may be a smile, unless there's an order of operations for it to change.
  if flat.any(piece => piece.meaning is :open | :close) and flat.any(piece => piece.is_sign()) {
    fail Mistake.unmatched_bracket
  }

  flat
}

fn as_one_piece(group: [Piece], scope: Scope, is_equation: Bool) -> Piece {
  (open, close) = (group[0], group[group.size - 1])
  span = open.span.through(close.span)
  found = find_among(group[1..group.size - 1], scope, is_equation)
    else return Piece { meaning: :word, first: open.first, span, highlights: [] }
  Piece {
    meaning: :operand(found.formula),
    first: open.first,
    span,
    highlights: open.highlights + found.highlights + close.highlights,
  }
}

fn find_among(pieces: [Piece], scope: Scope, is_equation: Bool) -> Found? {
  is_sentence = not is_equation
    and pieces.any(piece => piece.is_word() and not words.is_filler(piece.first.text))
  all_runs = runs_in(with_charges_joined(pieces, scope), is_equation)
  if all_runs.any(run => has_price_range(run)) { fail Mistake.price_range }
  if has_range_in_words(pieces) { fail Mistake.range_in_words }
  if all_runs.any(run => has_split_by_ratio(run)) { fail Mistake.ratio }

  runs = all_runs.filter(run => not (is_sentence and is_only_words(run)))
  best = try runs.max_by(weight)
  if runs.count(run => weight(run) == weight(best)) > 1 {
    if weight(best) <= plain_weight { return none }
    fail Mistake.unrelated_amounts
  }

  earlier = all_runs[..all_runs.count(run => run[0].span.start < best[0].span.start)]
  used = without_sizes(with_discounts_taken_off(best), earlier, pieces, scope)

  // A count and a size aren't one number in "two 26 ft trucks".
  has_count_before = used[0].span.start < best[0].span.start
  gap = if has_count_before { pieces.count(piece => piece.span.end <= used[0].span.end) } else { 0 }
  for part in [pieces[..gap], pieces[gap..]] {
    if has_split_number(part, used) { fail Mistake.unrelated_amounts }
  }

  Found {
    formula: parse(used, scope),
    highlights: used
      .flat_map(piece => piece.highlights)
      .sorted_by(highlight => highlight.span.start),
    run: used,
  }
}

// In "$1 200", "1h30" or "two fifty dollars", it would be wrong to keep one number and ignore the
// other. Words can be ignored together, as in "taxi at seven thirty $25".
fn has_split_number(pieces: [Piece], used: [Piece]) -> Bool {
  for at in 1..pieces.size {
    (first, second) = (pieces[at - 1], pieces[at])
    if not may_be_one_number(first, second) { continue }

    is_aside = first.first.kind == :word and not used.has(first) and not used.has(second)
    needs_no_count = second.first.kind == :word or (used is [only] and only.is_money())
    if not (is_aside and needs_no_count) { return true }
  }

  false
}

fn may_be_one_number(first: Piece, second: Piece) -> Bool {
  if first.measure() is none or second.measure() is none { return false }

  // A word parts them in "$50 from 200 to 300 people".
  if second.span.start != second.first.span.start { return false }

  if second.first.kind == :number {
    is_thousands = second.first.text.cut('.').0.size == 3
    return first.is_plain() or is_thousands or first.span.touches(second.span)
  }

  ends_in_words =
    first.first.kind == :word or (first.first.kind == :number and first.span != first.first.span)
  first.is_plain() and ends_in_words and words.number(second.first.text.cut('-').0) is not none
}

// "Book the truck and hotel" and "one of us drives" aren't calculations.
fn is_only_words(run: [Piece]) -> Bool {
  if run is [only] and only.first.kind == :word and only.measure()?.is_plain() == true {
    return true
  }

  run.all(piece => match piece.meaning {
    :operand(:name(_, _)) => true
    :units(measure) => not measure.is_rate()
    :operator(_) => not piece.reaches_past_words() and piece.first.text != "times"
    else => false
  })
}

const plain_weight = 1

// Where a line has several runs, the weightiest is its point, as $30 is in "2 pizzas $30".
fn weight(run: List<Piece>) -> Int {
  [only] = run else return 5
  if only.first.text == "(" { return 0 }
  if only.meaning is :operand(:total(_)) { return 4 }

  measure = only.measure() else return 2
  if measure.has_money() { 5 } else if measure.is_plain() { plain_weight } else { 3 }
}
