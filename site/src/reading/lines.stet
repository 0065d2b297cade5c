// Reads a note one line at a time. All that's known here of an answer is its units, which tell
// whether a name is a size or a price. Each line goes through these steps, in this order:
//
// 1. tokens/ takes out any "(not counted)", and splits the rest into words, numbers and signs.
// 2. labels.stet finds a heading, a bullet or a label, and body.stet takes what's left.
// 3. pieces/ says what each word or phrase could mean, such as an amount, a name or an operator.
// 4. calculation/ gathers the pieces into runs, and parses the weightiest into a formula. Along the
//    way, refusals/ breaks a line whose figure might not be the one that was meant.
// 5. rivals.stet makes the line wait if a broken line could change how it's read.
// 6. total_kinds.stet decides whether it's a total, and the scope learns that and its name.
//
// Every step can look things up in vocabulary/.
import ../amounts/measure { Measure }
import ./body { Frame, read_body }
import ./calculation/opening_less { deducting_word }
import ./captions { subject_of }
import ./highlight { Highlight }
import ./labels { heading_in, split_label, without_bullet }
import ./line { Line }
import ./rivals { could_become_anything, rivals_to }
import ./scope { Name, Scope, key_of }
import ./tokens/tokens { Span, Token, cut_comment, tokenize }
import ./tokens/uncounted { without_not_counted }
import ./total_kinds { level_named, note_any_total, note_doubtful_totals }
import ./vocabulary/words

// The names that a line after these could use.
pub fn names_after(note: Str) -> List<Name> {
  var scope = Scope()
  for number, text in note.split('\n').list() { _ = read_line(text, number, edit scope) }
  scope.all_names()
}

// `measures` has the units of each line that has an answer. Only those of the lines that this one
// mentions are passed on, so no other line can affect it by being broken.
pub fn read_line(
  text: Str,
  number: Size,
  edit scope: Scope,
  measures: Map<Size, Measure> = Map(),
) -> Line {
  rest = without_not_counted(text)
  tokens = tokens_of(rest.text)
  known = measures_of(scope.lines_mentioned(tokens), measures)
  (line, next) = read_knowing(rest.text, tokens, number, replace(edit scope, Scope()), known)
  scope = next
  if rest.cuts.is_empty() { return line }

  highlights = rest.highlights_on_line(line.highlights)
  Line { ..line, text, highlights, is_uncounted: line.content != :heading }
}

// If the lines that it mentions have the same units, a line is read the same, and it leaves the
// same names and totals for the next.
pub fn is_read_alike(
  text: Str,
  number: Size,
  scope: Scope,
  before: Map<Size, Measure>,
  after: Map<Size, Measure>,
) -> ProofOnly<Bool> {
  claim result

  var first = copy scope, second = copy scope
  was = read_line(text, number, edit first, measures: before)
  now = read_line(text, number, edit second, measures: after)
  mentioned = scope.lines_mentioned(tokens_of(without_not_counted(text).text))
  spec agree = every line in mentioned { identical(before.get(line), after.get(line)) }
  prove if agree {
    identical(measures_of(mentioned, before), measures_of(mentioned, after))
  }

  proof_only(if agree { identical(was, now) and identical(first, second) })
}

fn tokens_of(text: Str) -> List<Token> { tokenize(cut_comment(text).0) }

fn measures_of(lines: [Size], measures: Map<Size, Measure>) -> List<(Size, Measure?)> {
  lines.map(line => (line, measures.get(line)))
}

fn read_knowing(
  text: Str,
  tokens: [Token],
  number: Size,
  take scope: Scope,
  known: [(Size, Measure?)],
) -> (Line, Scope) {
  for (line, measure) in known { scope.note_measure(line, measure else continue) }

  (written, comment) = cut_comment(text)
  var line = if heading_in(written) is some(heading) {
    scope.begin_section(heading, number)
    Line {
      text,
      content: :heading,
      highlights: [Highlight { span: Span { start: 0, end: written.size }, role: :heading }],
      subject: subject_of(tokenize(heading)),
    }
  } else {
    read_calculation(text, without_bullet(tokens), number, edit scope)
  }

  if comment is not none {
    line.highlights.push(Highlight {
      span: Span { start: written.size, end: text.size },
      role: :comment,
    })
  }

  scope.forget_measures()
  (line, scope)
}

fn read_calculation(text: Str, tokens: [Token], number: Size, edit scope: Scope) -> Line {
  (label, body) = split_label(tokens)
  frame = Frame {
    is_equation: not label.is_empty() and tokens[label.size].text == "=",
    deducting_word: deducting_word(tokens),
  }

  var line = read_body(text, body, scope, frame)
  rivals = rivals_to(line, body, scope, frame)
  if line.content == :prose and rivals.is_empty() { return line }

  may_be_prose = line.content == :prose or rivals.any(rival => rival.line.content == :prose)
  is_doubtful = not rivals.is_empty() or could_become_anything(line)
  if is_doubtful {
    readings = [line] + rivals.map(rival => rival.line)
    line.may_be_total = note_doubtful_totals(readings, label, body, number, edit scope)
  }

  if rivals.first() is some(rival) { line.wait_for(rival.awaited) }

  // A label such as "subtotal:" makes it a total, however the rest of it turns out.
  if not is_doubtful or level_named(label, scope) is not none {
    note_any_total(edit line, label, body, number, edit scope)
  }

  if line.is_off { scope.note_off(number) }

  if label.last() is some(last) {
    span = label[0].span.through(last.span)
    name = Name { text: text[span.start..span.end], line: number, is_doubtful: may_be_prose }
    line.highlights.insert(0, Highlight { span, role: :label })
    line.name = name.text
    key = key_of(label)
    if words.total(key) is none and not words.is_deduction(key) { scope.define(name) }
  } else if frame.deducting_word is some(word)
      and line.highlights.first() is some(first)
      and word.span.end <= first.span.start {
    line.highlights.insert(0, Highlight { span: word.span, role: :operator })
  }

  line
}
