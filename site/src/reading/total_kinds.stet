// Decides whether a line is a total and of what kind, and tells the scope, so that later lines know
// where a subtotal begins and what "subtotal" means.
import ./body { question_in }
import ./captions { calls_it, calls_it_a_total, subject_of }
import ./formula { Formula, Level }
import ./line { Line }
import ./pieces/meanings { pieces_of }
import ./scope { Scope, key_of }
import ./tokens/tokens { Token, tokenize }
import ./vocabulary/words

pub fn note_any_total(
  edit line: Line,
  label: [Token],
  body: [Token],
  number: Size,
  edit scope: Scope,
) {
  start = opening(body, line)
  caption = label + start
  if line.content is :calculation(:total(total)) {
    is_captioned = calls_it_a_total(label, scope)
    line.subject = subject_of(if is_captioned { caption } else { start })
    scope.note_total(total.level, number)
  } else if level_named(if label.is_empty() { start } else { label }, scope) is some(level) {
    line.subject = subject_of(caption)
    line.total_kind = :of_lines(scope.total(level).first_line)
    scope.note_total(level, number)
  } else if calls_it_a_total(caption, scope) {
    // A later calculation doesn't mean this line by a bare "total" or "subtotal".
    if gives_own_amount(line) {
      line.subject = subject_of(caption)
      line.total_kind = :of_lines(scope.total(reach_of(caption, line.subject)).first_line)
      scope.end_subtotal(number)
    } else {
      // In "truck total: size at $40 a day", the name may be a size that leaves it its own amount.
      line.may_be_total = true
      line.total_kind = :of_names
    }
  } else if line.content is :calculation(formula) and formula.is_sum_of_names() {
    line.total_kind = :implied
  }
}

// For a line that could turn out to be any of these `readings`. Returns whether one is a total.
pub fn note_doubtful_totals(
  readings: [Line],
  label: [Token],
  body: [Token],
  number: Size,
  edit scope: Scope,
) -> Bool {
  var may_be_total = false
  for reading in readings {
    level = likely_level(reading, label, question_in(body), scope)
    if level is some(likely) { scope.note_doubtful_total(likely, number) }
    if level is not none or calls_it_a_total(label + opening(body, reading), scope) {
      may_be_total = true
    }
  }

  may_be_total
}

// The kind of total that a line would be if it were read this way, or mended. It's none for
// "subtotal + 8% +", which can only be a use of one.
fn likely_level(line: Line, label: [Token], question: [Token], scope: Scope) -> Level? {
  match line.content {
    :calculation(:total(total)) => total.level
    :calculation(_) if label.is_empty() => level_named(opening(question, line), scope)
    :mistake(_) => {
      pieces = pieces_of(question, Scope()).filter(piece => piece.meaning != :word)
      :operand(:total(total)) = try pieces.first()?.meaning else return none
      if pieces is [_, sign, _, ..] and sign.is_sign() { none } else { total.level }
    }
    else => none
  }
}

// What comes before a line's calculation begins.
fn opening(tokens: [Token], line: Line) -> List<Token> {
  first = line.highlights.first() else return []
  tokens.filter(token => token.kind != :sign and token.span.end <= first.span.start)
}

// The kind of total that some words call their line, if it takes the place of the page's own.
pub fn level_named(label: [Token], scope: Scope) -> Level? {
  key = key_of(label)
  if calls_it("subtotal", label, scope) { return :subtotal }
  if key == key_of(tokenize("{scope.heading} total")) { :section } else { words.total(key) }
}

fn reach_of(caption: [Token], subject: Str) -> Level {
  if caption.any(token => token.text == "grand") { return :grand }
  if subject.is_empty() { :section } else { :subtotal }
}

// What "price + 8%" and "van + fuel" contain is known from their names, whatever they're called.
fn gives_own_amount(line: Line) -> Bool {
  :calculation(formula) = line.content else return not line.uses_other_lines()
  not line.uses_other_lines() or formula is :name(_, _) or adds_written_amount(formula)
}

fn adds_written_amount(formula: Formula) -> Bool {
  match formula {
    :amount(quantity) => not quantity.is_percentage()
    :operation(left, :plus | :minus, right) =>
      adds_written_amount(left) or adds_written_amount(right)
    else => false
  }
}
