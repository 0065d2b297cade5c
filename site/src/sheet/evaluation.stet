// Works out one formula from the answers that it needs.
import ../amounts/measure { Measure }
import ../amounts/quantity { Quantity, Refusal }
import ../reading/formula { Change, Formula, Operator, Total }
import ../reading/mistake { Mistake }
import ../reading/vocabulary/words { is_discount_name }
import ./answer { Answer }
import ./derivation { Operand, Part }
import ./fair_totals { counts_only_its_own, is_among, is_fair_total }
import ./totals {
  Dispute, Input, Mixture, Overlap, Rivalry, Skip, are_in_order, covered_by, input_at, main_measure,
  parts_of, tally_of,
}

pub type Problem =
  | misread(Mistake)
  | refused(Refusal)
  | overlap(Overlap)
  | rivalry(Rivalry)
  | dispute(Dispute)
  | mixture(Mixture)
  | nothing_to_total

// The lines that fed an answer, and those that its totals passed over.
pub data Trail { sources: Set<Size> = Set(), skipped: List<Skip> = [] }

// Whether an amount and its derivation are just what a whole formula makes of these lines.
pub spec fn is_answer_to(worked: Operand, formula: Formula, inputs: [Input]) -> Bool {
  opaque

  any quantity: Quantity {
    follows(Operand { quantity, derivation: worked.derivation }, formula, inputs)
      and worked.quantity == settled(quantity, formula)
  }
}

// The same for a part of a formula, whose product isn't settled yet.
spec fn follows(worked: Operand, formula: Formula, inputs: [Input]) -> Bool {
  Operand { quantity, derivation } = worked
  match formula {
    :amount(written) => derivation is :written and quantity == written
    :name(line, text) => derivation is :name(named, is_discount, inner)
      and named == line
      and is_discount == is_discount_name(text)
      and is_among(Part { line, quantity, derivation: inner }, inputs)
    :total(total) => derivation is :total(measure, parts)
      and measure == quantity.measure
      and (total.measure is none or total.measure == measure)
      and is_fair_total(quantity, parts, inputs, total.first_line)
    :changed(first, change) => derivation is :changed(inner, made)
      and made
        == (if change == :deduct and inner.quantity.size.low.top() >= 0 { :negate } else { change })
      and follows(inner, first, inputs)
      and apply_change(change, inner.quantity, formula) returns due
      and quantity == due
    :operation(first, operator, second) => derivation is :operation(left, used, right)
      and used == operator
      and follows(left, first, inputs)
      and follows(right, second, inputs)
      and apply_within(formula, operator, left.quantity, right.quantity) returns due
      and quantity == due
  }
}

// `inputs` has to have each line that the formula names.
pub fn evaluate(formula: Formula, inputs: [Input], edit trail: Trail) -> Answer {
  proved require are_in_order(inputs)
  claim if succeeds { is_answer_to(result.as_operand(), formula, inputs) }

  // A times sign never leaves an answer in money times a unit.
  claim if succeeds and formula.has_times_sign() {
    not result.quantity.measure.is_money_times_unit()
  }

  var answer = answer_to(formula, inputs, edit trail) catch failure {
    match failure {
      Refusal(refusal) => fail Problem.refused(refusal)
      Overlap(overlap) => fail Problem.overlap(overlap)
      Rivalry(rivalry) => fail Problem.rivalry(rivalry)
      Dispute(dispute) => fail Problem.dispute(dispute)
      Mixture(mixture) => fail Problem.mixture(mixture)
      Problem(problem) => fail problem
    }
  }

  answer.set_quantity(settled(answer.quantity, formula))
  answer
}

fn answer_to(formula: Formula, inputs: [Input], edit trail: Trail) -> Answer {
  proved require are_in_order(inputs)
  claim if succeeds { follows(result.as_operand(), formula, inputs) }

  answer = match formula {
    :amount(quantity) => Answer(quantity)
    :name(line, text) => {
      trail.sources.add(line)
      named = input_at(line, inputs)
      named.answer.by_name(line, is_discount_name(text), named.is_uncounted)
    }
    :total(total) => add_up(total, inputs, edit trail)
    :changed(inner, change) => {
      before = answer_to(inner, inputs, edit trail)
      after = apply_change(change, before.quantity, formula)
      before.changed(effect_of(change, before.quantity), after)
    }
    :operation(first, operator, second) => {
      left = answer_to(first, inputs, edit trail)
      right = answer_to(second, inputs, edit trail)
      left.combined(operator, right, apply_within(formula, operator, left.quantity, right.quantity))
    }
  }

  if answer.quantity.is_too_large() { fail Refusal.too_large }
  answer
}

fn add_up(total: Total, inputs: [Input], edit trail: Trail) -> Answer {
  proved require are_in_order(inputs)
  claim if succeeds { follows(result.as_operand(), :total(total), inputs) }

  covered = covered_by(total, inputs)
  measure =
    total.measure else main_measure(covered, total.first_line) else fail Problem.nothing_to_total
  tally = tally_of(covered, total.first_line, measure)
  if tally.counted.is_empty() { fail Problem.nothing_to_total }

  for entry in tally.counted { trail.sources.add(entry.line) }
  trail.skipped = tally.skipped.reversed()

  sum = tally.sum(measure)
  proof tally.counts_once(covered, measure)
  proof tally.counts_every_cost(covered, total.first_line, measure)
  proof tally.adds_no_discount_back(covered, measure)
  prove counts_only_its_own(parts_of(tally.counted), inputs, total.first_line, measure.sort())

  Answer.of_total(sum, tally.counted, inputs)
}

// A product such as "3 days x $40" keeps its days while they may still cancel, as they do in
// "$900 * 12 days / 30 days". After that it's plain money.
fn settled(quantity: Quantity, formula: Formula) -> Quantity {
  claim result == quantity
    or (quantity.measure.is_money_times_unit() and result == quantity.as_cost())

  is_cost = quantity.measure.is_money_times_unit() and formula.has_times_sign()
  if is_cost { quantity.as_cost() } else { quantity }
}

fn apply_within(formula: Formula, operator: Operator, left: Quantity, right: Quantity) -> Quantity {
  claim if not left.measure.is_money_times_unit() and not right.measure.is_money_times_unit() {
    if apply(operator, left, right) returns due { succeeds and result == due } else { fails }
  }

  may_still_cancel = match operator {
    :times | :of | :at | :lasting => true
    :over | :split => not (left.measure.terms is [only] and only.unit.kind.is_money)
    :plus | :minus | :off =>
      left.measure.has_units_of(right.measure) or left.is_percentage() or right.is_percentage()
    :power | :as_percent_of => false
  }

  if may_still_cancel { return apply(operator, left, right) }
  apply(operator, settled(left, formula), settled(right, formula))
}

// A deduction takes its amount away as a minus does. One that's negative already is only restated,
// so a total counts "less the credit" in the credit's place.
fn effect_of(change: Change, quantity: Quantity) -> Change {
  if change == :deduct and not quantity.size.low.is_negative() { :negate } else { change }
}

fn apply_change(change: Change, quantity: Quantity, formula: Formula) -> Quantity {
  claim if change == :deduct {
    succeeds and result.measure == quantity.measure and result.size.is_deduction_of(quantity.size)
  }

  match change {
    :negate => quantity.negated()
    :deduct => Quantity { ..quantity, size: quantity.size.deducted() }
    :convert(measure) => settled(quantity, formula).converted_to(measure)
    :round(rounding) => quantity.rounded(rounding)
  }
}

fn apply(operator: Operator, left: Quantity, right: Quantity) -> Quantity {
  // Apart from a percentage, only what belongs with an amount is added to it or taken from it.
  claim if succeeds
      and operator is :plus | :minus
      and (not right.is_percentage() or left.is_percentage()) {
    left.measure.belongs_with(right.measure)
      and result.size.is_sum_of(
        left.size,
        if operator == :plus { right.size } else { right.size.negated() },
      )
  }

  // A percentage is of the amount that it's added to or taken from.
  claim if operator is :plus | :minus | :off {
    (whole, share) = if operator == :off { (right, left) } else { (left, right) }
    added = if operator == :plus { share.size } else { share.size.negated() }
    if share.is_percentage() and not whole.is_percentage() {
      succeeds and result.measure == whole.measure and result.size.is_increase_of(whole.size, added)
    }
  }

  claim if succeeds and operator == :off and (not left.is_percentage() or right.is_percentage()) {
    right.measure.belongs_with(left.measure)
      and result.size.is_sum_of(right.size, left.size.negated())
  }

  claim if operator is :times | :of { succeeds and result.is_product_of(left, right) }
  claim if operator is :over | :split and not right.size.has_zero() {
    succeeds and result.is_quotient_of(left, right)
  }

  claim if operator is :over | :split | :as_percent_of and right.size.has_zero() { fails }

  claim if operator == :as_percent_of and succeeds {
    result.is_percentage() and result.size.is_quotient_of(left.size, right.size)
  }

  claim if operator == :at and left.at(right) returns answer { succeeds and result == answer }
  claim if operator == :lasting and left.lasting(right) returns answer {
    succeeds and result == answer
  }

  match operator {
    :plus => left.increased_by(right)
    :minus => left.increased_by(right.negated())
    :off => right.increased_by(left.negated())
    :times | :of => left.times(right)
    :over | :split => left.over(right)
    :at => left.at(right)
    :lasting => left.lasting(right)
    :power => left.raised_to(right)
    :as_percent_of => left.over(right).converted_to(Measure(:percent))
  }
}
