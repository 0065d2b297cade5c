// What every total has to be. These rules go by how each line was worked out, and never look at the
// records that the code goes by.
import ../amounts/measure { Sort }
import ../amounts/quantity { Quantity }
import ../amounts/range { End, Range }
import ./derivation { Part }
import ./totals { Input }

// `parts` are the lines that it counted.
pub spec fn is_fair_total(
  total: Quantity,
  parts: [Part],
  inputs: [Input],
  first_line: Size,
) -> Bool {
  sort = total.measure.sort()
  is_exact_sum(total.size, parts)
    and counts_only_its_own(parts, inputs, first_line, sort)
    and counts_no_marked_line(parts, inputs)
    and counts_nothing_twice(parts, sort)
    and leaves_out_no_cost(parts, inputs, first_line, sort)
    and adds_back_no_discount(parts)
}

// Its low end is the sum of the lines' low ends, and its high end the sum of their high ends.
pub spec fn is_exact_sum(total: Range, parts: [Part]) -> Bool {
  (low, high) = (exact_sum(parts, :low), exact_sum(parts, :high))
  total.low.equals(low.0, low.1) and total.high().equals(high.0, high.1)
}

// The sum of one end of some lines' amounts, as a fraction that's never reduced.
pub spec fn exact_sum(parts: [Part], end: End) -> (Int, Int) {
  claim result.1 > 0

  last = parts.last() else return (0, 1)
  (top, bottom) = exact_sum(parts[..parts.size - 1], end)
  size = last.quantity.size.at(end)
  (top * size.bottom() + size.top() * bottom, bottom * size.bottom())
}

pub spec fn counts_only_its_own(
  parts: [Part],
  inputs: [Input],
  first_line: Size,
  sort: Sort,
) -> Bool {
  every part in parts {
    part.line >= first_line and part.quantity.measure.sort() == sort and is_among(part, inputs)
  }
}

pub spec fn is_among(part: Part, inputs: [Input]) -> Bool {
  any input in inputs {
    input.line == part.line
      and input.answer.quantity == part.quantity
      and identical(input.answer.derivation(), part.derivation)
  }
}

pub spec fn counts_no_marked_line(parts: [Part], inputs: [Input]) -> Bool {
  every input in inputs {
    if input.is_uncounted {
      every part in parts { part.line != input.line }
    }
  }
}

pub spec fn counts_nothing_twice(parts: [Part], sort: Sort) -> Bool {
  every first, one in parts {
    every second, other in parts { first == second or are_apart(one, other, sort) }
  }
}

pub spec fn are_apart(one: Part, other: Part, sort: Sort) -> Bool {
  one.line != other.line
    and not one.derivation.totals(sort, other.line)
    and not one.derivation.replaces(other.line)
    and every line: Size {
      not (one.derivation.totals(sort, line) and other.derivation.totals(sort, line))
    }
}

// Each cost is included, unless it's a discount that an included line takes away. A line that's
// marked as not counted is no cost.
pub spec fn leaves_out_no_cost(
  parts: [Part],
  inputs: [Input],
  first_line: Size,
  sort: Sort,
) -> Bool {
  every input in inputs {
    if input.line >= first_line
        and not input.is_uncounted
        and input.answer.quantity.measure.sort() == sort
        and input.answer.derivation().is_cost(sort) {
      includes(parts, input.line) or any other in inputs {
        other.answer.derivation().takes_away(input.line) and includes(parts, other.line)
      }
    }
  }
}

// Whether a line is counted, or else is added into a line that is.
pub spec fn includes(parts: [Part], line: Size) -> Bool {
  any part in parts { part.line == line or part.derivation.adds(line) }
}

pub spec fn adds_back_no_discount(parts: [Part]) -> Bool {
  every part in parts {
    every later in parts {
      if part.line < later.line { not later.derivation.takes_away(part.line) }
    }
  }
}
