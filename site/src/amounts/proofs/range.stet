// Why the ends of a range are enough to go by: each step keeps figures in order, or turns it round.
part of range

proof fn order_carries(a: Fraction, b: Fraction, c: Fraction) {
  require a.is_at_most(b) and b.is_at_most(c)
  claim a.is_at_most(c)
}

// Two figures are in the order of any two that they equal.
proof fn keeps_order(less: Fraction, a: Fraction, b: Fraction, more: Fraction) {
  require less.equals(a) and a.is_at_most(b) and more.equals(b)
  claim less.is_at_most(more)
}

proof fn sums_keep_order(a: Fraction, b: Fraction, c: Fraction, d: Fraction) {
  require a.is_at_most(c) and b.is_at_most(d)
  claim a.plus(b).is_at_most(c.plus(d))
}

proof fn sum_has_ends_in_order(low: Number, high: Number, a: Range, b: Range) {
  require low.is_sum_of(a.low, b.low) and high.is_sum_of(a.high(), b.high())
  claim low.is_at_most(high)

  sums_keep_order(a.least(), b.least(), a.most(), b.most())
  keeps_order(
    fraction_of(low),
    a.least().plus(b.least()),
    a.most().plus(b.most()),
    fraction_of(high),
  )
}

proof fn Range.rescales_in_order(
  self,
  low: Number,
  high: Number,
  factor: Int,
  offset: Int,
  divisor: Int,
) {
  spec less = Fraction {
    top: factor * @low.top() + offset * @low.bottom(),
    bottom: divisor * @low.bottom(),
  }

  spec more = Fraction {
    top: factor * @high().top() + offset * @high().bottom(),
    bottom: divisor * @high().bottom(),
  }

  require factor > 0 and divisor > 0
  require low.equals(less.top, less.bottom) and high.equals(more.top, more.bottom)

  claim low.is_at_most(high)

  mul_monotonic(@low.top() * @high().bottom(), @high().top() * @low.bottom(), factor * divisor)
  keeps_order(fraction_of(low), less, more, fraction_of(high))
}

// A negative factor turns the order round.
proof fn products_keep_order(a: Fraction, b: Fraction, factor: Fraction) {
  require a.is_at_most(b) and factor.bottom > 0
  claim if factor.top >= 0 {
    a.times(factor).is_at_most(b.times(factor))
  } else {
    b.times(factor).is_at_most(a.times(factor))
  }

  mul_monotonic(a.top * b.bottom, b.top * a.bottom, max(factor.top, -factor.top) * factor.bottom)
}

// A range that has the products of another's ends has those of all its figures.
proof fn Range.has_product(self, figures: Range, x: Fraction, factor: Fraction) {
  require figures.has(x) and factor.bottom > 0
  require @has(figures.least().times(factor)) and @has(figures.most().times(factor))
  claim @has(x.times(factor))

  // The product lies between those of the two ends.
  products_keep_order(figures.least(), x, factor)
  products_keep_order(x, figures.most(), factor)
}

proof fn Range.has_equal(self, known: Fraction, other: Fraction) {
  require @has(known) and known.equals(other)
  claim @has(other)
}

proof fn Range.has_multiples(self, multiple: Range, a: Range, factor: Number, x: Fraction) {
  require multiple.is_multiple_of(a, factor) and a.has(x)
  require @has(multiple.least()) and @has(multiple.most())
  claim @has(x.times(fraction_of(factor)))

  (first, last) = (a.least().times(fraction_of(factor)), a.most().times(fraction_of(factor)))

  // The ends are swapped if the factor is negative.
  if multiple.least().equals(first) and multiple.most().equals(last) {
    @has_equal(multiple.least(), first)
    @has_equal(multiple.most(), last)
  } else {
    @has_equal(multiple.least(), last)
    @has_equal(multiple.most(), first)
  }

  @has_product(a, x, fraction_of(factor))
}

proof fn Range.spans_products(self, a: Range, b: Range, by_low: Range, by_high: Range) {
  require by_low.is_multiple_of(a, b.low) and by_high.is_multiple_of(a, b.high())
  require @is_join_of(by_low, by_high)
  claim @is_product_of(a, b)

  prove every x: Fraction {
    every y: Fraction {
      if a.has(x) and b.has(y) { @has(x.times(y)) }
    }
  } by {
    @has_multiples(by_low, a, b.low, x)
    @has_multiples(by_high, a, b.high(), x)
    @has_product(b, y, x)
  }

  by_low.ends_on_multiples(a, b.low)
  by_high.ends_on_multiples(a, b.high())
  prove @least() == by_low.least() or @least() == by_high.least()
  prove @most() == by_low.most() or @most() == by_high.most()
}

proof fn Range.ends_on_multiples(self, a: Range, factor: Number) {
  require @is_multiple_of(a, factor)

  spec first = a.least().times(fraction_of(factor))
  spec last = a.most().times(fraction_of(factor))
  claim (@least().equals(first) and @most().equals(last))
    or (@least().equals(last) and @most().equals(first))
}

// A product is the same whichever way its factor is written.
proof fn takes_any_form(product: Fraction, x: Fraction, factor: Fraction, other: Fraction) {
  require factor.equals(other) and x.bottom > 0
  claim if product.equals(x.times(factor)) { product.equals(x.times(other)) }
}

proof fn Range.ends_on_products(self, a: Range, factor: Range, least: Fraction, most: Fraction) {
  require @is_product_of(a, factor) and factor.least().equals(least) and factor.most().equals(most)
  claim every end in @ends() {
    any x in a.ends() { end.equals(x.times(least)) or end.equals(x.times(most)) }
  }

  prove every end in @ends() {
    every x in a.ends() {
      (if end.equals(x.times(factor.least())) { end.equals(x.times(least)) })
        and if end.equals(x.times(factor.most())) { end.equals(x.times(most)) }
    }
  } by {
    takes_any_form(end, x, factor.least(), least)
    takes_any_form(end, x, factor.most(), most)
  }
}

proof fn Range.spans_increases(self, whole: Range, share: Range, factor: Range) {
  require factor.least().equals(share.least().plus_one())
  require factor.most().equals(share.most().plus_one())
  require @is_product_of(whole, factor)
  claim @is_increase_of(whole, share)

  prove every x: Fraction {
    every y: Fraction {
      if whole.has(x) and share.has(y) { @has(x.times(y.plus_one())) }
    }
  } by {
    keeps_order(factor.least(), share.least().plus_one(), y.plus_one(), y.plus_one())
    keeps_order(y.plus_one(), y.plus_one(), share.most().plus_one(), factor.most())
  }

  @ends_on_products(whole, factor, share.least().plus_one(), share.most().plus_one())
}

proof fn inverses_swap_order(a: Fraction, b: Fraction) {
  require a.is_at_most(b) and (a.top > 0 or b.top < 0)
  claim b.inverse().is_at_most(a.inverse())
}

proof fn Range.spans_quotients(self, a: Range, b: Range, inverse: Range) {
  require not b.has_zero() and @is_product_of(a, inverse)
  require inverse.least().equals(b.most().inverse()) and inverse.most().equals(b.least().inverse())
  claim @is_quotient_of(a, b)

  prove every x: Fraction {
    every y: Fraction {
      if a.has(x) and b.has(y) { @has(x.times(y.inverse())) }
    }
  } by {
    // Dividing by y is multiplying by its inverse, which lies between those of the ends.
    inverses_swap_order(b.least(), y)
    inverses_swap_order(y, b.most())
    keeps_order(inverse.least(), b.most().inverse(), y.inverse(), y.inverse())
    keeps_order(y.inverse(), y.inverse(), b.least().inverse(), inverse.most())
  }

  @ends_on_products(a, inverse, b.most().inverse(), b.least().inverse())
}

pub proof fn sum_has_every_outcome(sum: Range, a: Range, b: Range, x: Fraction, y: Fraction) {
  require sum.is_sum_of(a, b) and a.has(x) and b.has(y)
  claim sum.has(x.plus(y))

  // The outcome lies between the sum of the low ends and that of the high ends.
  sums_keep_order(a.least(), b.least(), x, y)
  sums_keep_order(x, y, a.most(), b.most())
  order_carries(sum.least(), a.least().plus(b.least()), x.plus(y))
  order_carries(x.plus(y), a.most().plus(b.most()), sum.most())
}
