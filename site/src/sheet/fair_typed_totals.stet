// What a typed total has to stand for. These rules are only for proofs, and share nothing with the
// code that decides it.
import ../amounts/measure { Sort }
import ../reading/line { Line }
import ./contents { Contents }
import ./sheet { Row }

// Whether it takes in each line from `first_line` on that's in its units and isn't built on a
// total, in such a way that a line which adds to it is a cost. It needn't if it has the label of an
// earlier total, since it may be that one over again, or if it names the lines that it adds.
pub spec fn covers_its_costs(
  contents: Contents,
  sort: Sort,
  line: Line,
  above: [Row],
  first_line: Size,
) -> Bool {
  repeats_a_label(line.subject, above)
    or (line.content is :calculation(formula) and formula.is_sum_of_names())
    or covers_costs_from(contents, sort, above, first_line)
}

pub spec fn repeats_a_label(subject: Str, above: [Row]) -> Bool {
  not subject.is_empty() and any row in above {
    row.line.subject == subject
      and row.outcome is :answered(_)
      and (not row.line.is_uncounted or row.line.content is :calculation(:total(_)))
  }
}

pub spec fn covers_costs_from(
  contents: Contents,
  sort: Sort,
  above: [Row],
  first_line: Size,
) -> Bool {
  every number in first_line..above.size {
    if is_plain_cost(above[number], sort) {
      contents.totaled.has(number) and contents.form != :reworked
    }
  }
}

pub spec fn is_plain_cost(row: Row, sort: Sort) -> Bool {
  row.outcome is :answered(cost)
    and not row.line.is_uncounted
    and cost.quantity.measure.sort() == sort
    and not cost.derivation().builds_on(sort)
}
