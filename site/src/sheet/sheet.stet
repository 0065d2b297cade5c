// Works out a whole note, from the top down.
import ../amounts/measure { Measure }
import ../reading/formula { Formula }
import ../reading/line { Line }
import ../reading/lines { read_line }
import ../reading/scope { Scope }
import ./answer { Answer }
import ./derivation { Operand }
import ./evaluation { Problem, Trail, evaluate, is_answer_to }
import ./fair_typed_totals { covers_its_costs }
import ./totals { Input, are_in_order, doubt_about }
import ./typed_totals { contents_of_typed_total, first_to_reconsider }

pub type Outcome =
  | blank  // The line has no calculation.
  | answered(Answer)
  | broken(Problem)
  | waiting(line: Size)  // It needs that line, which has no answer.

pub data Row { line: Line, outcome: Outcome, trail: Trail = Trail {} }

pub fn Row.lacks_answer(self) -> Bool { @outcome is :broken(_) | :waiting(_) }
pub fn Row.is_total(self) -> Bool { @line.content is :calculation(:total(_)) }
pub fn Row.may_be_total(self) -> Bool { @line.may_be_total and @lacks_answer() }

pub fn Row.input(self, line: Size) -> Input? {
  :answered(answer) = @outcome else return none
  is_typed_total = @line.total_kind is not none
  Input { line, answer, is_typed_total, is_uncounted: @line.is_uncounted }
}

// A formula depends on the lines that it names, and on those that its totals cover, apart
// from other totals and lines that are marked as not counted. A subtotal does depend on a marked
// line with no answer that may be a total, since it would begin after that.
pub spec fn depends_on(formula: Formula, number: Int, row: Row) -> Bool {
  match formula {
    :amount(_) => false
    :name(line, _) => line == number
    :total(total) => total.first_line <= number
      and row.line.content is not :calculation(:total(_))
      and (not row.line.is_uncounted
        or (total.level == :subtotal
          and row.line.may_be_total
          and row.outcome is :broken(_) | :waiting(_)))
    :changed(inner, _) => depends_on(inner, number, row)
    :operation(left, _, right) => depends_on(left, number, row) or depends_on(right, number, row)
  }
}

pub spec fn depends_on_a_broken_line(line: Line, above: [Row]) -> Bool {
  line.content is :calculation(formula) and any number in 0..above.size {
    depends_on(formula, number, above[number]) and above[number].outcome is :broken(_) | :waiting(_)
  }
}

// Whether it totals a line that's built on a typed total whose lines aren't known yet.
pub spec fn is_in_doubt(line: Line, above: [Row]) -> Bool {
  line.content is :calculation(formula) and doubt_in(formula, inputs_to(formula, above)) is not none
}

// The answers that a formula depends on.
pub spec fn inputs_to(formula: Formula, above: [Row]) -> List<Input> {
  claim result.size <= above.size and are_in_order(result)
  claim every input in result { input.line < above.size }

  row = above.last() else return []
  line = above.size - 1
  earlier = inputs_to(formula, above[..line])
  if depends_on(formula, line, row) and row.outcome is :answered(answer) {
    is_typed_total = row.line.total_kind is not none
    earlier + [Input { line, answer, is_typed_total, is_uncounted: row.line.is_uncounted }]
  } else {
    earlier
  }
}

// Whether its answer, if it has one, is what its formula makes of the answers above it.
spec fn Row.follows_from(self, above: [Row]) -> Bool {
  :answered(answer) = @outcome else return true
  :calculation(formula) = @line.content else return false
  (quantity, derivation) = (answer.quantity, answer.derivation())
  inputs = inputs_to(formula, above)

  if @line.total_kind is some(kind) {
    sort = quantity.measure.sort()
    derivation is :typed_total(measure, contents, inner)
      and measure == quantity.measure
      and (match kind {
        :of_lines(first_line) =>
          inner.builds_on(sort) or covers_its_costs(contents, sort, @line, above, first_line)
        :of_names | :implied => every line: Size {
          if inner.replaces(line) { derivation.replaces(line) }
        }
      })
      and is_answer_to(Operand { quantity, derivation: inner }, formula, inputs)
  } else if derivation is :second_cost(inner) {
    @line.name is not none
      and is_answer_to(Operand { quantity, derivation: inner }, formula, inputs)
  } else {
    is_answer_to(answer.as_operand(), formula, inputs)
  }
}

// Whether its line and the answers that it depends on are enough to give its outcome.
pub spec fn Row.is_decided_by_inputs(self, above: [Row]) -> Bool {
  formula = match @line.content {
    :prose | :heading => return @outcome is :blank
    :mistake(_) => return @outcome is :broken(_)
    :calculation(found) => found
  }

  if depends_on_a_broken_line(@line, above) { return @outcome is :waiting(_) }
  inputs = inputs_to(formula, above)
  outcome_of(@line, formula, inputs) returns _ and @shows(outcome_of(@line, formula, inputs).0)
}

// A typed total's amount is its own, but other lines decide what it stands for.
pub spec fn Row.shows(self, outcome: Outcome) -> Bool {
  match @outcome {
    :blank => outcome is :blank
    :broken(_) | :waiting(_) => outcome is :broken(_) | :waiting(_)
    :answered(own) => outcome is :answered(other)
      and identical(own.quantity, other.quantity)
      and (@line.total_kind is not none or identical(own, other))
  }
}

spec fn Row.waits_with_cause(self, above: [Row]) -> Bool {
  if @outcome is :waiting(line) { line < above.size and above[line].lacks_answer() }
}

pub fn calculate(note: Str) -> List<Row> {
  // A broken line holds up the lines that depend on it, and the totals that it puts in doubt.
  claim every number in 0..result.size {
    (result[number].outcome is :waiting(_))
      == (depends_on_a_broken_line(result[number].line, result[..number])
        or is_in_doubt(result[number].line, result[..number]))
  }

  // A line only ever waits for one that has no answer.
  claim every number, row in result { row.waits_with_cause(result[..number]) }

  // Each answer is what its formula makes of the answers above it, and so each total is fair.
  claim every number, row in result { row.follows_from(result[..number]) }

  // Once a line has been read, nothing but the answers that it depends on can change its own.
  claim every number, row in result { row.is_decided_by_inputs(result[..number]) }

  var rows = List<Row>(), scope = Scope(), measures = Map<Size, Measure>()
  for text in note.split('\n') {
    row = work_out(read_line(text, rows.size, edit scope, measures: measures), rows, [])
    if row.outcome is :answered(answer) { measures[rows.size] = answer.quantity.measure }
    rows.push(row)

    // This is the one place where a line affects those above it. In a row of typed totals, the
    // earlier ones pass for new costs until the last shows that together they come to the lines
    // above. They're then worked out again with the rest of their row in view, which changes what
    // they stand for and none of their figures.
    first = first_to_reconsider(rows) else continue
    totals = copy rows[first..]
    rows.truncate(first)
    for at, total in totals { rows.push(work_out(total.line, rows, totals[at + 1..])) }
  }

  rows
}

// `below` are the typed totals that follow in a row, as they were first worked out.
fn work_out(take line: Line, above: [Row], below: [Row]) -> Row {
  claim (result.outcome is :waiting(_))
    == (depends_on_a_broken_line(result.line, above) or is_in_doubt(result.line, above))
  claim result.waits_with_cause(above)
  claim result.follows_from(above) and result.is_decided_by_inputs(above)

  formula = match line.content {
    :prose | :heading => return Row { line, outcome: :blank }
    :mistake(mistake) => return Row { outcome: :broken(:misread(mistake)), line }
    :calculation(found) => found
  }

  // The formula is given only the answers that it needs, so no other line can affect it.
  var inputs = List<Input>()
  for number, row in above {
    invariant identical(inputs, inputs_to(formula, above[..number]))

    if not needs(formula, number, row) { continue }
    if row.lacks_answer() { return Row { line, outcome: :waiting(number) } }
    if row.input(number) is some(input) { inputs.push(input) }
  }

  var (outcome, trail) = outcome_of(line, formula, inputs)
  if outcome is :waiting(doubt) and not above[doubt].lacks_answer() {
    panic("only a line with no answer leaves a doubt")
  }

  if edit outcome is :answered(answer) and line.total_kind is some(kind) {
    contents = contents_of_typed_total(kind, line, answer, above, below)
    answer.make_typed_total(contents)
  }

  Row { line, outcome, trail }
}

fn outcome_of(line: Line, formula: Formula, inputs: [Input]) -> (Outcome, Trail) {
  proved require are_in_order(inputs)
  claim result.0 is not :blank
  claim (result.0 is :waiting(_)) == (doubt_in(formula, inputs) is not none)
  claim if result.0 is :answered(answer) {
    if answer.derivation() is :second_cost(inner) {
      line.name is not none
        and line.total_kind is none
        and is_answer_to(Operand { quantity: answer.quantity, derivation: inner }, formula, inputs)
    } else {
      is_answer_to(answer.as_operand(), formula, inputs)
    }
  }

  var trail = Trail {}
  if doubt_in(formula, inputs) is some(doubt) { return (:waiting(doubt), trail) }
  var answer = evaluate(formula, inputs, edit trail) catch problem {
    return (:broken(problem), trail)
  }

  if may_be_second_cost(line) { answer.make_second_cost() }
  (:answered(answer), trail)
}

fn doubt_in(formula: Formula, inputs: [Input]) -> Size? {
  match formula {
    :amount(_) | :name(_, _) => none
    :total(total) => doubt_about(total, inputs)
    :changed(inner, _) => doubt_in(inner, inputs)
    :operation(left, _, right) => doubt_in(left, inputs) else doubt_in(right, inputs)
  }
}

// "deposit = rent + $200" is paid as well as the rent, unlike "price + 8%" or "both = van + fuel".
fn may_be_second_cost(line: Line) -> Bool {
  if line.name is none or line.total_kind is not none { return false }
  match line.content {
    :calculation(:operation(_, :plus | :minus, :amount(extra))) => not extra.is_percentage()
    :calculation(:name(_, _) | :operation(:amount(_), :plus, _)) => true
    else => false
  }
}

fn needs(formula: Formula, number: Size, row: Row) -> Bool {
  claim result == depends_on(formula, number, row)

  match formula {
    :amount(_) => false
    :name(line, _) => line == number
    :total(total) => total.first_line <= number
      and not row.is_total()
      and (not row.line.is_uncounted or (total.level == :subtotal and row.may_be_total()))
    :changed(inner, _) => needs(inner, number, row)
    :operation(left, _, right) => needs(left, number, row) or needs(right, number, row)
  }
}
