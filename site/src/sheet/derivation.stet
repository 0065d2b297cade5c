// How an amount was really worked out, down to the amounts that were written. It exists only in
// proofs, which hold each answer's records to it.
import ../amounts/measure { Measure, Sort }
import ../amounts/quantity { Quantity }
import ../reading/formula { Change, Operator }
import ./contents { Contents }
import ./discounts { Discounts }
import ./makeup { Makeup }

pub spec type Derivation =
  | written
  | name(line: Size, is_discount: Bool, Derivation)
  | total(Measure, List<Part>)
  | changed(Operand, Change)
  | operation(Operand, Operator, Operand)
  // These two wrap the whole of a line's formula. Which lines a typed total stands for is a guess,
  // so they're taken as given.
  | typed_total(Measure, Contents, Derivation)
  | second_cost(Derivation)

pub spec data Operand { quantity: Quantity, derivation: Derivation }

// A line that a total counted.
pub spec data Part { line: Size, quantity: Quantity, derivation: Derivation }

// Whether it was worked out from a total of this sort, or of any sort if that's none. A share of a
// total, such as "8% of subtotal", starts afresh.
pub spec fn Derivation.builds_on(self, sort: Sort?) -> Bool {
  match self {
    :written => false
    :name(_, _, inner) | :second_cost(inner) => inner.builds_on(sort)
    :changed(inner, _) => inner.derivation.builds_on(sort)
    :total(measure, parts) => is_of(measure, sort)
      or any part in parts { part.derivation.builds_on(sort) }
    :typed_total(measure, _, inner) => is_of(measure, sort) or inner.builds_on(sort)
    :operation(left, operator, right) => {
      is_share = operator is :times | :of | :at
        and ((is_share_factor(left.quantity) and right.derivation.builds_on(none))
          or (is_share_factor(right.quantity) and left.derivation.builds_on(none)))
      not is_share and (left.derivation.builds_on(sort) or right.derivation.builds_on(sort))
    }
  }
}

spec fn is_of(measure: Measure, sort: Sort?) -> Bool { sort is none or sort == measure.sort() }

// A percentage or a plain number that's between -1 and 1, at both of its ends.
pub spec fn is_share_factor(factor: Quantity) -> Bool {
  (low, high) = (factor.size.low, factor.size.high())
  -low.bottom() < low.top() < low.bottom()
    and -high.bottom() < high.top() < high.bottom()
    and every term in factor.measure.terms { term.unit == :percent }
}

// Whether a line is one of the things that were added up to make it. It isn't if it was multiplied,
// divided or taken away.
pub spec fn Derivation.adds(self, line: Size) -> Bool {
  match self {
    :name(named, _, inner) => named == line or inner.adds(line)
    :second_cost(inner) => inner.adds(line)
    :changed(inner, change) => change != :negate and inner.derivation.adds(line)
    :total(_, parts) => any part in parts { part.line == line or part.derivation.adds(line) }
    :typed_total(_, contents, inner) => contents.has_all_of(line) or inner.adds(line)
    :operation(left, operator, right) => (operator is :plus | :minus and left.derivation.adds(line))
      or (operator is :plus | :off and right.derivation.adds(line))
    :written => false
  }
}

// Whether it builds on a total of this sort that took in a line.
pub spec fn Derivation.totals(self, sort: Sort, line: Size) -> Bool {
  @builds_on(sort) and match self {
    :written => false
    :name(_, _, inner) | :second_cost(inner) => inner.totals(sort, line)
    :changed(inner, _) => inner.derivation.totals(sort, line)
    :total(measure, parts) => any part in parts {
      (measure.sort() == sort and part.line == line) or part.derivation.totals(sort, line)
    }
    :typed_total(measure, contents, inner) => if measure.sort() == sort {
      contents.totaled.has(line)
    } else {
      inner.totals(sort, line)
    }
    :operation(left, _, right) =>
      left.derivation.totals(sort, line) or right.derivation.totals(sort, line)
  }
}

// Whether it adds a line by names alone, as "price + 8%" and "both = van + fuel" do.
pub spec fn Derivation.replaces(self, line: Size) -> Bool {
  match self {
    :name(named, _, inner) => named == line or inner.replaces(line)
    :typed_total(_, contents, inner) => contents.holds(line) and inner.replaces(line)
    :changed(inner, change) => change != :negate and inner.derivation.replaces(line)
    :operation(left, operator, right) => (operator is :plus | :minus
        and left.derivation.replaces(line))
      or (operator is :plus | :off and right.derivation.replaces(line))
    else => false
  }
}

// Whether it's one total of this sort, perhaps with other things added to it or taken off it.
pub spec fn Derivation.has_total_intact(self, sort: Sort) -> Bool {
  match self {
    :name(_, _, inner) | :second_cost(inner) => inner.has_total_intact(sort)
    :changed(inner, change) => change != :negate and inner.derivation.has_total_intact(sort)
    :total(measure, _) => measure.sort() == sort
    :typed_total(measure, contents, _) => measure.sort() == sort and contents.form != :reworked
    :operation(left, operator, right) => (operator is :plus | :minus
        and left.derivation.has_total_intact(sort)
        and not right.derivation.builds_on(sort))
      or (operator is :plus | :off
        and right.derivation.has_total_intact(sort)
        and not left.derivation.builds_on(sort))
    :written => false
  }
}

// Whether a total of this sort would come up short without it. That goes for any ordinary cost, for
// "8% of subtotal" and for "subtotal + 8%".
pub spec fn Derivation.is_cost(self, sort: Sort) -> Bool {
  not @builds_on(sort) or match self {
    :operation(_, _, _) => @has_total_intact(sort)
    :changed(inner, change) => change != :negate and inner.derivation.is_cost(sort)
    :second_cost(inner) => inner.is_cost(sort)
    :typed_total(measure, contents, _) => measure.sort() == sort and contents.form == :extended
    else => false
  }
}

// Whether it adds a discount by that discount's name, once or several times over.
pub spec fn Derivation.adds_discount(self, line: Size) -> Bool {
  match self {
    :name(named, is_discount, inner) => is_discount and (named == line or inner.adds_discount(line))
    :second_cost(inner) | :typed_total(_, _, inner) => inner.adds_discount(line)
    :changed(inner, change) => change != :negate and inner.derivation.adds_discount(line)
    :operation(left, operator, right) => {
      is_multiple = operator is :times | :of | :at
        and not is_share_factor(left.quantity)
        and not is_share_factor(right.quantity)
      ((is_multiple or operator is :plus | :minus) and left.derivation.adds_discount(line))
        or ((is_multiple or operator is :plus | :off) and right.derivation.adds_discount(line))
    }
    :written | :total(_, _) => false
  }
}

// Whether it takes a discount away, or names a line that does.
pub spec fn Derivation.takes_away(self, line: Size) -> Bool {
  match self {
    :name(_, _, inner) | :second_cost(inner) | :typed_total(_, _, inner) => inner.takes_away(line)
    :changed(inner, change) => inner.derivation.takes_away(line)
      or (change == :negate and inner.derivation.adds_discount(line))
    :operation(left, operator, right) => left.derivation.takes_away(line)
      or right.derivation.takes_away(line)
      or (operator == :minus and right.derivation.adds_discount(line))
      or (operator == :off and left.derivation.adds_discount(line))
    :written | :total(_, _) => false
  }
}

// Whether a record tells a total of this sort the truth.
pub spec fn Derivation.bears_out(self, contents: Contents, sort: Sort) -> Bool {
  (every line: Size {
    if contents.has_all_of(line) { @adds(line) }
  })
    and (every line: Size {
      if @totals(sort, line) { contents.totaled.has(line) }
    })
    and (every line: Size {
      if @replaces(line) { contents.holds(line) }
    })
    and (if @has_total_intact(sort) { contents.form != :reworked })
    and if @is_cost(sort) { contents.form == :extended }
}

pub spec fn Derivation.is_recorded_in(self, makeup: Makeup) -> Bool {
  @builds_on(none) == (any sort: Sort { makeup.has(sort) })
    and (every sort: Sort { makeup.has(sort) == @builds_on(sort) })
    and every sort: Sort { @bears_out(makeup.seen_by(sort), sort) }
}

pub spec fn Derivation.has_discounts(self, discounts: Discounts) -> Bool {
  (every line: Size { discounts.added.has(line) == @adds_discount(line) })
    and every line: Size { discounts.taken.has(line) == @takes_away(line) }
}
