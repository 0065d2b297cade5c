// Decides which lines a typed total, such as "truck total: $200", already contains. This
// file chooses among the ways that it can stand for them, and each has a part of its own.
import unicode
import ../amounts/number { Number }
import ../amounts/quantity { Quantity }
import ../amounts/range { Range }
import ../reading/formula { Formula }
import ../reading/line { Line, TotalKind }
import ./answer { Answer }
import ./contents { Contents, Mismatch }
import ./fair_typed_totals { covers_costs_from, covers_its_costs, is_plain_cost, repeats_a_label }
import ./sheet { Row }
import ./totals { Entry, Sum, sum_of }
import ./typed_totals/running_sum { RunningSum }

part typed_totals/lines_above
part typed_totals/own_lines
part typed_totals/in_a_row
part typed_totals/repeats
part typed_totals/doubts

// `below` is the rest of its row of typed totals, if that's known.
pub fn contents_of_typed_total(
  kind: TotalKind,
  line: Line,
  answer: Answer,
  above: [Row],
  below: [Row],
) -> Contents {
  spec sort = answer.quantity.measure.sort()
  claim if kind is :of_lines(first_line) {
    answer.derivation().builds_on(sort) or covers_its_costs(result, sort, line, above, first_line)
  }

  claim if kind is :of_names | :implied {
    every named: Size {
      if answer.derivation().replaces(named) { result.holds(named) }
    }
  }

  var own = answer.makeup.contents_for(answer.quantity.measure)
  is_sum = line.content is :calculation(formula) and adds_only_amounts(formula, above)
  if is_sum { own.summed = own.named }

  // One that's worked out from another total contains just what that does.
  if not own.totaled.is_empty() { return own }

  total = TypedTotal(line.subject, answer.quantity, above)
  as_cost = Contents { ..own, totaled: Set.of([above.size]) }
  match kind {
    :of_lines(first_line) => total.contents_of_lines(first_line, below, as_cost, is_sum)
    :of_names if not is_sum => total.contents_of_names(below, as_cost)
    :of_names | :implied => as_cost
  }
}

// It contains the lines above it, as any total does. With no lines of its own, it either repeats
// what's been totaled already or begins a bill, and then its contents are those of `as_cost`.
fn TypedTotal.contents_of_lines(
  self,
  first_line: Size,
  below: [Row],
  take as_cost: Contents,
  is_sum: Bool,
) -> Contents {
  found = @contents_in_section(first_line, below) catch doubt {
    return @with_match_in_doubt(doubt, first_line)
  }

  // "subtotal = hire + fuel" needn't be of every line above it.
  if is_sum and found?.mismatch is not none {
    return Contents { totaled: as_cost.named, form: :same }
  }

  // Other sections are tried last, so that a broken line there matters as seldom as it can.
  (found else @as_repeat_of_section() else @as_repeat_of_all_sections() else as_cost) catch doubt {
    contents_in_doubt(doubt, @above, first_line)
  }
}

// A total of names, such as "truck total = rate for 5 days", stands for the costs above it only
// along with other typed totals.
fn TypedTotal.contents_of_names(self, below: [Row], take as_cost: Contents) -> Contents {
  share = @as_one_of_a_row(below) catch doubt { some(@with_match_in_doubt(doubt, @above.size)) }
  Contents { ..share else as_cost, named: as_cost.named }
}

// Whether it's a sum of names. "sofa + tax" is another way to write "sofa + 8%".
fn adds_only_amounts(formula: Formula, above: [Row]) -> Bool {
  formula.is_sum_of_names() and not formula.named_lines().any(line => {
    above[line].outcome is :answered(named) and named.quantity.is_percentage()
  })
}

// In order, it's an earlier total with its label that matched, the total of its own lines, a share
// of the last costs, or a repeat of something with its amount.
fn TypedTotal.contents_in_section(self, first_line: Size, below: [Row]) -> Contents? {
  claim if succeeds {
    repeats_a_label(@subject, @above)
      or covers_costs_from(result else Contents {}, @amount.measure.sort(), @above, first_line)
  }

  repeat = @as_repeat_by_subject()
  if repeat is some(same) and same.mismatch is none { return repeat }

  // An earlier total that didn't match isn't held against one that does.
  own = @as_total_from(first_line)
  if own?.is_repeat() == true { return own }
  repeat else own else @as_share_of_last_costs(below) else @as_repeat_by_amount()
}
