// An amount, along with its record of the lines that it contains. Every answer is made here.
import ../amounts/measure { Sort }
import ../amounts/quantity { Quantity }
import ../reading/formula { Change, Operator }
import ./contents { Contents }
import ./derivation { Derivation, Operand, is_share_factor }
import ./discounts { Discounts }
import ./makeup { Makeup }
import ./totals { Entry, Input, Sum, are_in_order, input_at, is_total_of, parts_of }

pub type Answer {
  pub readonly quantity: Quantity,
  pub readonly makeup: Makeup,
  pub readonly discounts: Discounts = Discounts {},
  steps: ProofOnly<Derivation>,
}
  // The records are true to how the amount was worked out.
  claim @steps.is_recorded_in(@makeup)
  claim @steps.has_discounts(@discounts)

Answer is Equal {
  fn equals(self, other: Answer) -> Bool { @quantity == other.quantity and @makeup == other.makeup }
}

pub spec fn Answer.derivation(self) -> Derivation { @steps }

pub spec fn Answer.as_operand(self) -> Operand {
  Operand { quantity: @quantity, derivation: @steps }
}

pub fn Answer.new(take quantity: Quantity) -> Answer {
  Answer { quantity, makeup: Makeup(), steps: proof_only(:written) }
}

pub fn Answer.by_name(self, line: Size, is_discount: Bool, is_uncounted: Bool) -> Answer {
  Answer {
    quantity: @quantity,
    makeup: @makeup.by_name(line, is_uncounted: is_uncounted),
    discounts: @discounts.by_name(line, is_discount),
    steps: proof_only(:name(line, is_discount, @steps)),
  }
}

pub fn Answer.changed(self, change: Change, take quantity: Quantity) -> Answer {
  Answer {
    quantity,
    makeup: if change == :negate { @makeup_taken_away() } else { @makeup },
    discounts: if change == :negate { @discounts.negated() } else { @discounts },
    steps: proof_only(:changed(@as_operand(), change)),
  }
}

pub fn Answer.combined(self, operator: Operator, other: Answer, take quantity: Quantity) -> Answer {
  Answer {
    quantity,
    makeup: makeup_after(operator, self, other),
    discounts: discounts_after(operator, self, other),
    steps: proof_only(:operation(@as_operand(), operator, other.as_operand())),
  }
}

fn makeup_after(operator: Operator, left: Answer, right: Answer) -> Makeup {
  claim Derivation.operation(left.as_operand(), operator, right.as_operand()).is_recorded_in(result)

  // A part of a subtotal, such as a tax or a tip, is a new charge.
  if operator is :times | :of | :at and (is_rate_of(left, right) or is_rate_of(right, left)) {
    return Makeup()
  }

  (first, second) = (left.makeup, right.makeup)
  match operator {
    :plus => first.plus(second)
    :minus => first.plus(right.makeup_taken_away())
    :off => second.plus(left.makeup_taken_away())
    else => first.plus(second).reworked()
  }
}

fn Answer.makeup_taken_away(self) -> Makeup { @makeup.taken_away(@discounts.added) }

fn is_rate_of(factor: Answer, whole: Answer) -> Bool {
  claim result == (is_share_factor(factor.quantity) and whole.steps.builds_on(none))

  factor.quantity.is_share() and whole.makeup.is_built_on_a_total()
}

fn discounts_after(operator: Operator, left: Answer, right: Answer) -> Discounts {
  claim Derivation.operation(left.as_operand(), operator, right.as_operand()).has_discounts(result)

  (first, second) = (left.discounts, right.discounts)
  match operator {
    :plus => first.plus(second)
    :minus => first.plus(second.negated())
    :off => second.plus(first.negated())
    // "less 2 * coupon" takes the coupon away, but "less 5% of after discount" leaves that line be.
    :times | :of | :at if not left.quantity.is_share() and not right.quantity.is_share() =>
      first.plus(second)
    else => Discounts { taken: first.taken.union(second.taken) }
  }
}

pub fn Answer.set_quantity(edit self, take quantity: Quantity) { @quantity = quantity }

pub fn Answer.make_typed_total(edit self, take contents: Contents) {
  @steps = proof_only(:typed_total(@quantity.measure, contents, @steps))
  @makeup.make_total(@quantity.measure, contents)
}

pub fn Answer.make_second_cost(edit self) {
  @steps = proof_only(:second_cost(@steps))
  @makeup.make_second_cost()
}

pub fn Answer.of_total(sum: Sum, counted: [Entry], inputs: [Input]) -> Answer {
  proved require are_in_order(inputs) and is_total_of(sum.contents, counted)
  proved require every entry in counted {
    any input in inputs { entry.is_for(input, sum.quantity.measure) }
  }

  claim identical(result.quantity, sum.quantity)
  claim identical(result.derivation(), :total(sum.quantity.measure, parts_of(counted)))

  measure = sum.quantity.measure
  var makeup = makeup_of(counted, inputs)
  spec parts = parts_of(counted)
  spec derivation = Derivation.total(measure, parts)
  prove every at, entry in counted {
    parts[at].line == entry.line and identical(parts[at].derivation, entry.derivation)
  }

  prove every entry in counted { entry.derivation.bears_out(entry.contents, measure.sort()) }
  prove derivation.bears_out(sum.contents, measure.sort())
  prove every sort: Sort {
    derivation.builds_on(sort) == (makeup.has(sort) or sort == measure.sort())
  }

  prove every sort: Sort {
    sort == measure.sort() or derivation.bears_out(makeup.seen_by(sort), sort)
  }

  makeup.make_total(measure, sum.contents)
  Answer { quantity: sum.quantity, makeup, steps: proof_only(derivation) }
}

// What a total inherits from the lines that it counts.
fn makeup_of(counted: [Entry], inputs: [Input]) -> Makeup {
  proved require every entry in counted {
    every input in inputs {
      if input.line == entry.line { identical(input.answer.derivation(), entry.derivation) }
    }
  }

  claim every sort: Sort { inherits(result, counted, sort) }

  var makeup = Makeup()
  for done, entry in counted {
    invariant every sort: Sort { inherits(makeup, counted[..done], sort) }

    makeup.build_on(entry.line, input_at(entry.line, inputs).answer.makeup)
  }

  makeup
}

spec fn inherits(makeup: Makeup, entries: [Entry], sort: Sort) -> Bool {
  contents = makeup.seen_by(sort)
  makeup.has(sort) == (any entry in entries { entry.derivation.builds_on(sort) })
    and (makeup.has(sort) or contents.form == :extended)
    and (every entry in entries {
      every line: Size {
        if entry.derivation.totals(sort, line) { contents.totaled.has(line) }
      }
    })
    and every line: Size {
      if contents.has_all_of(line) {
        any entry in entries { line == entry.line or entry.derivation.adds(line) }
      }
    }
}
