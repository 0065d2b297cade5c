// Reads a line's body, which is what follows its label, or all of it if it has none.
import ./calculation/finding { Found, find }
import ./calculation/opening_less { find_deduction }
import ./highlight { Highlight }
import ./line { Line }
import ./pieces/divisions { with_divisions_by_names }
import ./pieces/meanings { pieces_of }
import ./scope { Scope }
import ./tokens/tokens { Token }
import ./vocabulary/words

// What the start of a line says about how to read the rest.
pub data Frame { is_equation: Bool, deducting_word: Token? }

// What follows an = is the person's own answer in "2 + 2 = 4", and so is "= $80" on a line by
// itself. But in "gas + tolls = $80" and "box #1 = $5", what's before the = only describes it.
pub fn read_body(text: Str, body: [Token], scope: Scope, frame: Frame) -> Line {
  question = question_in(body)
  line = read_question(text, question, scope, frame)
  if question.size == body.size or text.trim().starts_with("=") { return line }

  rest = body[question.size + 1..]
  only_describes = line.content == :prose
    or (line.content is :calculation(_)
      and not line.uses_other_lines()
      and not has_money(question)
      and has_money(rest))
  if only_describes { read_question(text, rest, scope, frame) } else { line }
}

pub fn question_in(body: [Token]) -> [Token] {
  body[..(body.find_where(token => token.text == "=") else body.size)]
}

fn has_money(tokens: [Token]) -> Bool {
  tokens.any(token => words.measure(token.text)?.has_money() == true)
}

fn read_question(text: Str, written: [Token], scope: Scope, frame: Frame) -> Line {
  question = with_divisions_by_names(written, scope)
  found = frame.find(question, scope) catch mistake {
    return Line { text, content: :mistake(mistake), highlights: likely_highlights(question, scope) }
  }

  Found { formula, highlights, is_off, .. } = found else return Line { text }
  Line { text, content: :calculation(formula), highlights, is_off }
}

fn Frame.find(self, question: [Token], scope: Scope) -> Found? {
  word = @deducting_word else return find(question, scope, @is_equation)
  find_deduction(word, question, scope, @is_equation)
}

// A line keeps its colors while it's half typed.
fn likely_highlights(tokens: [Token], scope: Scope) -> List<Highlight> {
  pieces_of(tokens, scope)
    .filter(piece => piece.meaning is :operand(_) or piece.is_sign())
    .flat_map(piece => piece.highlights)
}
