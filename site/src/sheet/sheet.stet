// Works out a whole note, from the top down.
import ../reading/formula { Formula }
import ../reading/lines { Line, read_line }
import ../reading/scope { Scope }
import ./evaluation { Problem, Trail, evaluate }
import ./handmade { handmade_contents }
import ./totals { Input }
import ./answer { Answer }

pub type Outcome =
  | blank  // The line has no calculation.
  | answered(Answer)
  | broken(Problem)
  | waiting(line: Size)  // It needs that line, which has no answer.

pub data Row { line: Line, outcome: Outcome, trail: Trail = Trail {} }

pub fn Row.lacks_answer(self) -> Bool { @outcome is :broken(_) | :waiting(_) }
pub fn Row.is_total(self) -> Bool { @line.content is :calculation(:total(_)) }

pub fn Row.input(self, line: Size) -> Input? {
  :answered(answer) = @outcome else return none
  is_handmade = @line.stands_for_lines_from is not none
  Input { line, answer, is_handmade }
}

// A formula depends on the lines that it names, and on those that its totals range over, apart
// from other totals.
spec fn depends_on(formula: Formula, number: Int, row: Row) -> Bool {
  match formula {
    :amount(_) => false
    :name(line, _) => line == number
    :total(total) => total.first_line <= number and row.line.content is not :calculation(:total(_))
    :changed(inner, _) => depends_on(inner, number, row)
    :operation(left, _, right) => depends_on(left, number, row) or depends_on(right, number, row)
  }
}

spec fn depends_on_a_broken_line(line: Line, above: [Row]) -> Bool {
  line.content is :calculation(formula) and any number in 0..above.size {
    depends_on(formula, number, above[number]) and above[number].outcome is :broken(_) | :waiting(_)
  }
}

pub fn calculate(note: Str) -> List<Row> {
  // A broken line holds up the lines that depend on it, and no others.
  claim every number in 0..result.size {
    (result[number].outcome is :waiting(_))
      == depends_on_a_broken_line(result[number].line, result[..number])
  }

  var rows = List<Row>(), scope = Scope()
  for text in note.split('\n') {
    row = work_out(read_line(text, rows.size, edit scope), rows)
    if row.outcome is :answered(answer) { scope.note_measure(rows.size, answer.quantity.measure) }
    rows.push(row)
  }

  rows
}

fn work_out(take line: Line, above: [Row]) -> Row {
  claim (result.outcome is :waiting(_)) == depends_on_a_broken_line(result.line, above)

  var trail = Trail {}
  outcome = match line.content {
    :prose | :heading => Outcome.blank
    :mistake(mistake) => :broken(:misread(mistake))
    :calculation(formula) => outcome_of(formula, above, edit trail)
  }

  :answered(answer) = outcome else return Row { line, outcome, trail }
  settled = if line.stands_for_lines_from is some(first_line) {
    answer.as_typed_total(handmade_contents(line, answer, above, first_line))
  } else if may_be_second_cost(line) {
    answer.as_second_cost()
  } else {
    copy answer
  }

  Row { line, outcome: :answered(settled), trail }
}

// "deposit = rent + $200" is paid as well as the rent, unlike "price + 8%" or "both = van + fuel".
fn may_be_second_cost(line: Line) -> Bool {
  if line.name is none { return false }
  match line.content {
    :calculation(:operation(_, :plus | :minus, :amount(extra))) => not extra.is_percentage()
    :calculation(:name(_, _) | :operation(:amount(_), :plus, _)) => true
    else => false
  }
}

// The formula is given only the answers that it needs, so no other line can affect it.
fn outcome_of(formula: Formula, above: [Row], edit trail: Trail) -> Outcome {
  var inputs = List<Input>()
  for number, row in above {
    if not needs(formula, number, row) { continue }
    if row.lacks_answer() { return :waiting(number) }
    if row.input(number) is some(input) { inputs.push(input) }
  }

  :answered(evaluate(formula, inputs, edit trail) catch problem { return :broken(problem) })
}

fn needs(formula: Formula, number: Size, row: Row) -> Bool {
  claim result == depends_on(formula, number, row)

  match formula {
    :amount(_) => false
    :name(line, _) => line == number
    :total(total) => total.first_line <= number and not row.is_total()
    :changed(inner, _) => needs(inner, number, row)
    :operation(left, _, right) => needs(left, number, row) or needs(right, number, row)
  }
}
