// How a line is read can turn on the units of a name, or on whether that is a name at all. While
// the name's own line has no answer, this guesses at the other readings, so that the line can wait.
import ../amounts/measure { Measure }
import ./body { Frame, read_body }
import ./line { Line }
import ./pieces/articles { missing_prices }
import ./refusals/dropped_extents { rate_left_by }
import ./scope { Scope }
import ./tokens/tokens { Token }
import ./vocabulary/dashes
import ./vocabulary/words

// Another way that a line may be read, once the `awaited` line has an answer.
pub data Rival { line: Line, awaited: Size }

pub fn rivals_to(line: Line, body: [Token], scope: Scope, frame: Frame) -> List<Rival> {
  other_scopes(line, body, scope)
    .map(((other, awaited)) => Rival { line: read_body(line.text, body, other, frame), awaited })
    .filter(rival => rival.line.content != line.content)
}

// What a line's scope may turn out to be, each with the line that will settle it.
fn other_scopes(line: Line, body: [Token], scope: Scope) -> List<(Scope, Size)> {
  var others = List<(Scope, Size)>()

  // It's a guess that a name with no answer is a price in "a week at hotel $90 a night".
  prices = missing_prices(body, scope)
  if prices is [first, ..] {
    others.push((scope.narrowed_to(body).supposing(prices, Measure {}), first))
  }

  names = scope.doubtful_names_among(body)
  if names is [first, ..] {
    others.push((scope.narrowed_to(body).without(names), first.line))
  }

  // The name in "stay for 2 people at $90 a night" may turn out to be the nights.
  ignored = unanswered_names_ignored(line, body, scope)
  if ignored is [first, ..]
      and line.content is :calculation(formula)
      and rate_left_by(formula, scope) is some(rate) {
    for term in rate.terms.filter(term => term.power < 0) {
      extent = Measure(term.unit, power: -term.power)
      others.push((scope.narrowed_to(body).supposing(ignored, extent), first))
    }
  }

  // The name in "sofa with tax at rate" may turn out to be a percentage.
  link = body.find_where(token => words.operator(token.text) == :at) else body.size
  shares = unanswered_names_ignored(line, body[link..], scope)
  if shares is [first, ..] {
    others.push((scope.narrowed_to(body).supposing(shares, Measure(:percent)), first))
  }

  // The brackets in "2 days (size at $20 a day)" pass for a remark until their units are known.
  open = body.find_where(token => token.text == "(") else return others
  asides = unanswered_names_ignored(line, body[open..], scope)
  if asides is [first, ..] {
    for measure in stand_ins {
      others.push((scope.narrowed_to(body).supposing(asides, measure), first))
    }
  }

  others
}

// A size, a price for some other unit, and a price for each.
const stand_ins: List<Measure> = [
  Measure(:celsius),
  Measure(:dollar).per(Measure(:celsius)),
  Measure(:dollar).per(Measure(:item)),
]

fn unanswered_names_ignored(line: Line, tokens: [Token], scope: Scope) -> List<Size> {
  scope.names_among(tokens)
    .map(name => name.line)
    .filter(named => scope.measure_of_line(named) is none and not line.names(named))
}

// A broken line may be mended into a total or a cost, but "$200 +" already has its own amount.
pub fn could_become_anything(line: Line) -> Bool {
  :mistake(mistake) = line.content else return false
  is_unfinished_sum =
    mistake is :unfinished(sign) and (sign == "+" or dashes.kind_of(sign) == :hyphen)
  not (is_unfinished_sum and line.highlights is [first, _] and first.role == :amount)
}
