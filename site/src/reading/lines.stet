// Reads a whole note: its headings, comments, names and calculations. All that's known here of an
// answer is its units, which tell whether a name is a size or a price.
import unicode
import ../amounts/measure { Measure }
import ./articles { missing_prices }
import ./captions { calls_it, calls_it_a_total, subject_of }
import ./deductions { deducting_word, find_deduction }
import ./divisions { with_divisions_by_names }
import ./extents { rate_left_by }
import ./finding { Found, find }
import ./formula { Formula, Level }
import ./highlight { Highlight }
import ./meanings { pieces_of }
import ./mistake { Mistake }
import ./scope { Name, Scope, key_of }
import ./tokens { Span, Token, cut_comment, tokenize }
import ./uncounted { without_not_counted }
import ./words

pub type Content = prose | heading | calculation(Formula) | mistake(Mistake)

// A typed total is a line that gives a total in its own way, and doesn't ask the page for one.
pub type TotalKind =
  | of_lines(first_line: Size)  // "subtotal: $30" covers the lines from that one to its own.
  | of_names                    // "truck total = hire + fuel" covers only the lines that it names.
  | implied                     // So does "both = van + fuel", though nothing calls it a total.

pub data Line {
  text: Text,
  content: Content = :prose,
  // The name that it gives its answer.
  name: Text? = none,
  // The stretches that were used, in order. The rest was ignored.
  highlights: List<Highlight> = [],
  // This is none unless it's a typed total.
  total_kind: TotalKind? = none,
  // For a heading or a total, what it's of.
  subject: Text = "",
  // Whether it's negative already, as "$50 off" is.
  is_off: Bool = false,
  // Whether it's marked "(not counted)".
  is_uncounted: Bool = false,
  // Whether it could turn out to be a total that ends a subtotal, if it has no answer yet.
  may_be_total: Bool = false,
}

pub fn Line.is_called_total(self) -> Bool { @total_kind is some(:of_lines(_) | :of_names) }

// The names that a line after these could use.
pub fn names_after(note: Str) -> List<Name> {
  var scope = Scope()
  for number, text in note.split('\n').list() { _ = read_line(text, number, edit scope) }
  scope.all_names()
}

// `measures` has the units of each line that has an answer. Only those of the lines that this one
// mentions are passed on, so no other line can affect it by being broken.
pub fn read_line(
  text: Str,
  number: Size,
  edit scope: Scope,
  measures: Map<Size, Measure> = Map(),
) -> Line {
  rest = without_not_counted(text)
  tokens = tokens_of(rest.text)
  known = measures_of(scope.lines_mentioned(tokens), measures)
  (line, next) = read_knowing(rest.text, tokens, number, replace(edit scope, Scope()), known)
  scope = next
  if rest.cuts.is_empty() { return line }

  highlights = rest.highlights_on_line(line.highlights)
  Line { ..line, text, highlights, is_uncounted: line.content != :heading }
}

// If the lines that it mentions have the same units, a line is read the same, and it leaves the
// same names and totals for the next.
pub fn is_read_alike(
  text: Str,
  number: Size,
  scope: Scope,
  before: Map<Size, Measure>,
  after: Map<Size, Measure>,
) -> ProofOnly<Bool> {
  claim result

  var first = copy scope, second = copy scope
  was = read_line(text, number, edit first, measures: before)
  now = read_line(text, number, edit second, measures: after)
  mentioned = scope.lines_mentioned(tokens_of(without_not_counted(text).text))
  spec agree = every line in mentioned { identical(before.get(line), after.get(line)) }
  prove if agree {
    identical(measures_of(mentioned, before), measures_of(mentioned, after))
  }

  proof_only(if agree { identical(was, now) and identical(first, second) })
}

fn tokens_of(text: Str) -> List<Token> { tokenize(cut_comment(text).0) }

fn measures_of(lines: [Size], measures: Map<Size, Measure>) -> List<(Size, Measure?)> {
  lines.map(line => (line, measures.get(line)))
}

fn read_knowing(
  text: Str,
  tokens: [Token],
  number: Size,
  take scope: Scope,
  known: [(Size, Measure?)],
) -> (Line, Scope) {
  for (line, measure) in known { scope.note_measure(line, measure else continue) }

  (written, comment) = cut_comment(text)
  var line = if heading_in(written) is some(heading) {
    scope.begin_section(heading, number)
    Line {
      text,
      content: :heading,
      highlights: [Highlight { span: Span { start: 0, end: written.size }, role: :heading }],
      subject: subject_of(tokenize(heading)),
    }
  } else {
    read_calculation(text, without_bullet(tokens), number, edit scope)
  }

  if comment is not none {
    line.highlights.push(Highlight {
      span: Span { start: written.size, end: text.size },
      role: :comment,
    })
  }

  scope.forget_measures()
  (line, scope)
}

// "#1 priority" isn't a heading.
pub fn heading_in(line: Str) -> Str? {
  (hashes, rest) = unicode.split_prefix_where(line.trim(), char => char == '#')
  if hashes.is_empty() or (not rest.is_empty() and rest[0].is_digit()) { return none }
  unicode.trim(rest)
}

// What the start of a line says about how to read the rest.
data Frame { is_equation: Bool, deducting_word: Token? }

fn read_calculation(text: Str, tokens: [Token], number: Size, edit scope: Scope) -> Line {
  (label, body) = split_label(tokens)
  frame = Frame {
    is_equation: not label.is_empty() and tokens[label.size].text == "=",
    deducting_word: deducting_word(tokens),
  }

  var line = read_body(text, body, scope, frame)
  rivals = rivals_to(line, body, scope, frame)
  if line.content == :prose and rivals.is_empty() { return line }

  may_be_prose = line.content == :prose or rivals.any(rival => rival.line.content == :prose)
  is_doubtful = not rivals.is_empty() or could_become_anything(line)
  if is_doubtful {
    for reading in [line] + rivals.map(rival => rival.line) {
      level = likely_level(reading, label, question_in(body), scope)
      if level is some(likely) { scope.note_doubtful_total(likely, number) }
      if level is not none or calls_it_a_total(label + opening(body, reading), scope) {
        line.may_be_total = true
      }
    }
  }

  if rivals.first() is some(rival) { line.wait_for(rival.awaited) }
  if not is_doubtful or level_named(label, scope) is not none {
    note_any_total(edit line, label, opening(body, line), number, edit scope)
  }

  if line.is_off { scope.note_off(number) }

  if label.last() is some(last) {
    span = label[0].span.through(last.span)
    name = Name { text: text[span.start..span.end], line: number, is_doubtful: may_be_prose }
    line.highlights.insert(0, Highlight { span, role: :label })
    line.name = name.text
    key = key_of(label)
    if words.total(key) is none and not words.is_deduction(key) { scope.define(name) }
  } else if frame.deducting_word is some(word)
      and line.highlights.first() is some(first)
      and word.span.end <= first.span.start {
    line.highlights.insert(0, Highlight { span: word.span, role: :operator })
  }

  line
}

// Another way that a line may be read, once the `awaited` line has an answer.
data Rival { line: Line, awaited: Size }

fn rivals_to(line: Line, body: [Token], scope: Scope, frame: Frame) -> List<Rival> {
  other_scopes(line, body, scope)
    .map(((other, awaited)) => Rival { line: read_body(line.text, body, other, frame), awaited })
    .filter(rival => rival.line.content != line.content)
}

// A size, a price for some other unit, and a price for each.
const stand_ins: List<Measure> = [
  Measure(:celsius),
  Measure(:dollar).per(Measure(:celsius)),
  Measure(:dollar).per(Measure(:item)),
]

// What a line's scope may turn out to be, each with the line that will settle it.
fn other_scopes(line: Line, body: [Token], scope: Scope) -> List<(Scope, Size)> {
  var others = List<(Scope, Size)>()

  // It's a guess that a name with no answer is a price in "a week at hotel $90 a night".
  prices = missing_prices(body, scope)
  if prices is [first, ..] {
    others.push((scope.narrowed_to(body).supposing(prices, Measure {}), first))
  }

  names = scope.doubtful_names_among(body)
  if names is [first, ..] {
    others.push((scope.narrowed_to(body).without(names), first.line))
  }

  // The name in "stay for 2 people at $90 a night" may turn out to be the nights.
  ignored = line.unanswered_names_ignored(body, scope)
  if ignored is [first, ..]
      and line.content is :calculation(formula)
      and rate_left_by(formula, scope) is some(rate) {
    for term in rate.terms.filter(term => term.power < 0) {
      extent = Measure(term.unit, power: -term.power)
      others.push((scope.narrowed_to(body).supposing(ignored, extent), first))
    }
  }

  // The name in "sofa with tax at rate" may turn out to be a percentage.
  link = body.find_where(token => words.operator(token.text) == :at) else body.size
  shares = line.unanswered_names_ignored(body[link..], scope)
  if shares is [first, ..] {
    others.push((scope.narrowed_to(body).supposing(shares, Measure(:percent)), first))
  }

  // The brackets in "2 days (size at $20 a day)" pass for a remark until their units are known.
  open = body.find_where(token => token.text == "(") else return others
  asides = line.unanswered_names_ignored(body[open..], scope)
  if asides is [first, ..] {
    for measure in stand_ins {
      others.push((scope.narrowed_to(body).supposing(asides, measure), first))
    }
  }

  others
}

fn Line.unanswered_names_ignored(self, tokens: [Token], scope: Scope) -> List<Size> {
  scope.names_among(tokens)
    .map(name => name.line)
    .filter(named => scope.measure_of_line(named) is none and not @names(named))
}

fn Line.names(self, line: Size) -> Bool {
  @content is :calculation(formula) and formula.named_lines().has(line)
}

fn Line.wait_for(edit self, awaited: Size) {
  if not @names(awaited) {
    @content = :calculation(:name(awaited, "line {awaited + 1}"))
  }
}

// A broken line may be mended into a total or a cost, but "$200 +" already has its own amount.
fn could_become_anything(line: Line) -> Bool {
  :mistake(mistake) = line.content else return false
  not (mistake is :unfinished("+" | "-")
    and line.highlights is [first, _]
    and first.role == :amount)
}

// The kind of total that a line would be if it were read this way, or mended. It's none for
// "subtotal + 8% +", which can only be a use of one.
fn likely_level(line: Line, label: [Token], question: [Token], scope: Scope) -> Level? {
  match line.content {
    :calculation(:total(total)) => total.level
    :calculation(_) if label.is_empty() => level_named(opening(question, line), scope)
    :mistake(_) => {
      pieces = pieces_of(question, Scope()).filter(piece => piece.meaning != :word)
      :operand(:total(total)) = try pieces.first()?.meaning else return none
      if pieces is [_, sign, _, ..] and sign.is_sign() { none } else { total.level }
    }
    else => none
  }
}

fn question_in(body: [Token]) -> [Token] {
  body[..(body.find_where(token => token.text == "=") else body.size)]
}

// What follows an = is the person's own answer in "2 + 2 = 4", and so is "= $80" on a line by
// itself. But in "gas + tolls = $80" and "box #1 = $5", what's before the = only describes it.
fn read_body(text: Str, body: [Token], scope: Scope, frame: Frame) -> Line {
  question = question_in(body)
  line = read_question(text, question, scope, frame)
  if question.size == body.size or text.trim().starts_with("=") { return line }

  rest = body[question.size + 1..]
  only_describes = line.content == :prose
    or (line.content is :calculation(_)
      and not line.uses_other_lines()
      and not has_money(question)
      and has_money(rest))
  if only_describes { read_question(text, rest, scope, frame) } else { line }
}

fn has_money(tokens: [Token]) -> Bool {
  tokens.any(token => words.measure(token.text)?.has_money() == true)
}

fn Line.uses_other_lines(self) -> Bool {
  @highlights.any(highlight => highlight.role is :name | :total)
}

fn read_question(text: Str, written: [Token], scope: Scope, frame: Frame) -> Line {
  question = with_divisions_by_names(written, scope)
  found = frame.find(question, scope) catch mistake {
    return Line { text, content: :mistake(mistake), highlights: likely_highlights(question, scope) }
  }

  Found { formula, highlights, is_off } = found else return Line { text }
  Line { text, content: :calculation(formula), highlights, is_off }
}

fn Frame.find(self, question: [Token], scope: Scope) -> Found? {
  word = @deducting_word else return find(question, scope, @is_equation)
  find_deduction(word, question, scope, @is_equation)
}

// A line keeps its colors while it's half typed.
fn likely_highlights(tokens: [Token], scope: Scope) -> List<Highlight> {
  pieces_of(tokens, scope)
    .filter(piece => piece.meaning is :operand(_) or piece.is_sign())
    .flat_map(piece => piece.highlights)
}

// Drops a leading "- ", "* " or "1. ".
fn without_bullet(tokens: [Token]) -> [Token] {
  match tokens {
    [bullet, next, ..] if bullet.text is "-" | "*" | "•" and not bullet.span.touches(next.span) =>
      tokens[1..]
    [count, stop, _, ..] if count.kind == :number and stop.text is "." | ")" => tokens[2..]
    else => tokens
  }
}

// Splits "truck hire: $120" or "rate = 4%" at its sign. A line with no label is all body.
fn split_label(tokens: [Token]) -> ([Token], [Token]) {
  sign = tokens.find_where(token => token.text is ":" | "=") else return (tokens[..0], tokens)
  (label, body) = (tokens[..sign], tokens[sign + 1..])
  if is_label(label, body) { (label, body) } else { (tokens[..0], tokens) }
}

fn is_label(label: [Token], body: [Token]) -> Bool {
  if not label.any(token => token.kind == :word) { return false }
  if not has_only_signs_of_a_label(label) { return false }

  // These ask for an answer, as "Total:" and "5 miles in km =" do.
  not (body.is_empty()
    and label.any(
      token => token.kind == :number
        or words.is_conversion(token.text)
        or words.total(token.text) is not none
    ))
}

// "2-3 movers:" describes its line, as "2 movers:" does.
fn has_only_signs_of_a_label(label: [Token]) -> Bool {
  signs =
    label.filter(token => token.kind == :sign and token.text is not "&" | "," | "(" | ")" | ".")
  if signs.is_empty() { return true }
  if signs.any(sign => sign.text is not "-" | "–") { return false }

  pieces = pieces_of(label, Scope())
  signs.all(
    sign => pieces[pieces.partition_point(piece => piece.span.end < sign.span.end)].is_range()
  )
}

// What comes before a line's calculation begins.
fn opening(tokens: [Token], line: Line) -> List<Token> {
  first = line.highlights.first() else return []
  tokens.filter(token => token.kind != :sign and token.span.end <= first.span.start)
}

fn note_any_total(
  edit line: Line,
  label: [Token],
  start: [Token],
  number: Size,
  edit scope: Scope,
) {
  caption = label + start
  if line.content is :calculation(:total(total)) {
    is_captioned = calls_it_a_total(label, scope)
    line.subject = subject_of(if is_captioned { caption } else { start })
    scope.note_total(total.level, number)
  } else if level_named(if label.is_empty() { start } else { label }, scope) is some(level) {
    line.subject = subject_of(caption)
    line.total_kind = :of_lines(scope.total(level).first_line)
    scope.note_total(level, number)
  } else if calls_it_a_total(caption, scope) {
    // A later calculation doesn't mean this line by a bare "total" or "subtotal".
    if line.gives_own_amount() {
      line.subject = subject_of(caption)
      line.total_kind = :of_lines(scope.total(reach_of(caption, line.subject)).first_line)
      scope.end_subtotal(number)
    } else {
      // In "truck total: size at $40 a day", the name may be a size that leaves it its own amount.
      line.may_be_total = true
      line.total_kind = :of_names
    }
  } else if line.content is :calculation(formula) and formula.is_sum_of_names() {
    line.total_kind = :implied
  }
}

// The kind of total that some words call their line, if it takes the place of the page's own.
fn level_named(label: [Token], scope: Scope) -> Level? {
  key = key_of(label)
  if calls_it("subtotal", label, scope) { return :subtotal }
  if key == key_of(tokenize("{scope.heading} total")) { :section } else { words.total(key) }
}

fn reach_of(caption: [Token], subject: Str) -> Level {
  if caption.any(token => token.text == "grand") { return :grand }
  if subject.is_empty() { :section } else { :subtotal }
}

// What "price + 8%" and "van + fuel" contain is known from their names, whatever they're called.
fn Line.gives_own_amount(self) -> Bool {
  :calculation(formula) = @content else return not @uses_other_lines()
  not @uses_other_lines() or formula is :name(_, _) or adds_written_amount(formula)
}

fn adds_written_amount(formula: Formula) -> Bool {
  match formula {
    :amount(quantity) => not quantity.is_percentage()
    :operation(left, :plus | :minus, right) =>
      adds_written_amount(left) or adds_written_amount(right)
    else => false
  }
}
