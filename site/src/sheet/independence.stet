// Proves that breaking a line, or changing it in any other way, leaves alone the answers that don't
// depend on it.
import ../reading/formula { Formula }
import ./sheet { Row, calculate, depends_on, depends_on_a_broken_line, inputs_to }

pub proof fn other_lines_keep_their_answers(note: Str, edited: Str, number: Size) {
  spec before = calculate(note)
  spec after = calculate(edited)

  require number < before.size and number < after.size

  claim if is_untouched(before, after, number) { after[number].shows(before[number].outcome) }

  if is_untouched(before, after, number) { keeps_its_answer(before, after, number) }
}

// Whether a line is read alike in both notes, and so is each line that feeds it. Any typed total
// among those has to stand for the same lines too.
spec fn is_untouched(before: [Row], after: [Row], number: Int) -> Bool {
  require 0 <= number < before.size and number < after.size
  decreases number

  identical(before[number].line, after[number].line)
    and if before[number].line.content is :calculation(formula) {
      every source in 0..number {
        (was, now) = (before[source], after[source])
        if depends_on(formula, source, was) or depends_on(formula, source, now) {
          is_untouched(before, after, source)
            and (was.line.total_kind is none or identical(was.outcome, now.outcome))
        }
      }
    }
}

proof fn keeps_its_answer(before: [Row], after: [Row], number: Int) {
  require 0 <= number < before.size and number < after.size
  require every line, row in before { row.is_decided_by_inputs(before[..line]) }
  require every line, row in after { row.is_decided_by_inputs(after[..line]) }
  require is_untouched(before, after, number)
  claim after[number].shows(before[number].outcome)
  decreases number

  if before[number].line.content is :calculation(formula) {
    prove every source in 0..number {
      feed_alike(formula, source, before[source], after[source])
    } by {
      if is_untouched(before, after, source) {
        keeps_its_answer(before, after, source)
        depends_alike(formula, source, before[source], after[source])
      }
    }

    has_same_inputs(formula, before[..number], after[..number])
    prove depends_on_a_broken_line(before[number].line, before[..number])
      == depends_on_a_broken_line(after[number].line, after[..number])
  }
}

spec fn feed_alike(formula: Formula, source: Int, was: Row, now: Row) -> Bool {
  depends_on(formula, source, was) == depends_on(formula, source, now)
    and if depends_on(formula, source, was) {
      identical(was.line, now.line)
        and now.shows(was.outcome)
        and (was.outcome is not :answered(_) or identical(was.outcome, now.outcome))
    }
}

proof fn depends_alike(formula: Formula, source: Int, was: Row, now: Row) {
  require identical(was.line, now.line) and now.shows(was.outcome)
  claim depends_on(formula, source, was) == depends_on(formula, source, now)

  match formula {
    :amount(_) | :name(_, _) | :total(_) => {}
    :changed(inner, _) => depends_alike(inner, source, was, now)
    :operation(left, _, right) => {
      depends_alike(left, source, was, now)
      depends_alike(right, source, was, now)
    }
  }
}

// Unless it may turn out to be a total, a marked line feeds only the lines that name it. So by the
// proof above, changing its figure can't reach a total in any other way.
pub proof fn marked_line_feeds_only_by_name(formula: Formula, source: Size, row: Row) {
  require row.line.is_uncounted and not row.may_be_total()
  claim depends_on(formula, source, row) == formula.named_lines().has(source)

  match formula {
    :amount(_) | :name(_, _) | :total(_) => {}
    :changed(inner, _) => marked_line_feeds_only_by_name(inner, source, row)
    :operation(left, _, right) => {
      marked_line_feeds_only_by_name(left, source, row)
      marked_line_feeds_only_by_name(right, source, row)
    }
  }
}

proof fn has_same_inputs(formula: Formula, before: [Row], after: [Row]) {
  require before.size == after.size
  require every source, was in before { feed_alike(formula, source, was, after[source]) }
  claim identical(inputs_to(formula, before), inputs_to(formula, after))

  last = before.size - 1
  if last >= 0 { has_same_inputs(formula, before[..last], after[..last]) }
}
