// Exact arithmetic on the least and the most that something could be. A single figure is a range
// whose ends are equal.
import ./number { Number }

pub type Range { pub readonly low: Number, pub readonly high: Number }
  claim @low.is_at_most(@high)

pub spec type End = low | high

pub spec fn Range.at(self, end: End) -> Number {
  if end == :low { @low } else { @high }
}

pub spec fn Range.has(self, figure: Number) -> Bool {
  @low.is_at_most(figure) and figure.is_at_most(@high)
}

spec fn Range.ends(self) -> [Number] { [@low, @high] }

// Whether it's just the least and the most that can come of a figure from `a` and one from `b`.
// `is_outcome` is given an outcome, and then the two figures.
spec fn Range.is_span_of(
  self,
  a: Range,
  b: Range,
  is_outcome: fn(Number, Number, Number) -> Bool,
) -> Bool {
  (every x: Number {
    every y: Number {
      every outcome: Number {
        if a.has(x) and b.has(y) and is_outcome(outcome, x, y) { @has(outcome) }
      }
    }
  })
    and every end in @ends() {
      any x in a.ends() {
        any y in b.ends() { is_outcome(end, x, y) }
      }
    }
}

pub spec fn Range.is_sum_of(self, a: Range, b: Range) -> Bool {
  @low.is_sum_of(a.low, b.low) and @high.is_sum_of(a.high, b.high)
}

// Whether its ends are those of `count`, each times `factor`.
pub spec fn Range.is_multiple_of(self, count: Range, factor: Number) -> Bool {
  (@low.is_product_of(count.low, factor) and @high.is_product_of(count.high, factor))
    or (@low.is_product_of(count.high, factor) and @high.is_product_of(count.low, factor))
}

pub spec fn Range.is_product_of(self, a: Range, b: Range) -> Bool {
  opaque
  @is_span_of(a, b, (product, x, y) => product.is_product_of(x, y))
}

pub spec fn Range.is_quotient_of(self, a: Range, b: Range) -> Bool {
  opaque
  @is_span_of(a, b, (quotient, x, y) => x.is_product_of(quotient, y))
}

// Whether this is `whole` with a share of it added.
pub spec fn Range.is_increase_of(self, whole: Range, share: Range) -> Bool {
  opaque
  @is_span_of(whole, share, (sum, x, y) => sum.is_increase_of(x, y.top(), y.bottom()))
}

pub fn Range.new(figure: Number) -> Range { Range { low: figure, high: figure } }

// The ends may come in either order.
pub fn Range.between(take one: Number, take other: Number) -> Range {
  if other.is_below(one) {
    Range { low: other, high: one }
  } else {
    Range { low: one, high: other }
  }
}

pub fn Range.is_single(self) -> Bool { @low == @high }

pub fn Range.has_zero(self) -> Bool {
  claim result == (@low.top() <= 0 <= @high.top())

  (@low.is_negative() or @low.numerator.is_zero()) and not @high.is_negative()
}

// Whether all of it is strictly between -1 and 1.
pub fn Range.is_fraction(self) -> Bool { @low.is_fraction() and @high.is_fraction() }

pub fn Range.bit_length(self) -> Int { max(@low.bit_length(), @high.bit_length()) }

// Changes each end. That's only right for a change that never turns back between them.
pub fn Range.map(self, change: fn(Number) -> Number) -> Range {
  low = change(@low)
  if @is_single() { Range(low) } else { Range.between(low, change(@high)) }
}

// The least range that has both.
pub fn Range.joined(self, other: Range) -> Range {
  Range.between(
    if other.low.is_below(@low) { other.low } else { @low },
    if @high.is_below(other.high) { other.high } else { @high },
  )
}

pub fn Range.plus(self, other: Range) -> Range {
  claim result.is_sum_of(self, other)

  low = @low.plus(other.low)
  if @is_single() and other.is_single() { return Range(low) }
  Range { low, high: @high.plus(other.high) }
}

pub fn Range.negated(self) -> Range { Range { low: @high.negated(), high: @low.negated() } }

pub fn Range.scaled(self, factor: Number) -> Range { @map(end => end.times(factor)) }

pub fn Range.times(self, other: Range) -> Range {
  claim result.is_product_of(self, other)

  by_low = @scaled(other.low)
  if other.is_single() { by_low } else { by_low.joined(@scaled(other.high)) }
}

pub fn Range.increased_by(self, share: Range) -> Range {
  claim result.is_increase_of(self, share)

  @times(share.plus(Range(Number(1))))
}

// One divided by this range, which is none if that could be zero.
pub fn Range.inverse(self) -> Range? {
  claim (result is none) == @has_zero()

  if @has_zero() { return none }
  Range { low: try @high.inverse(), high: try @low.inverse() }
}

pub fn Range.over(self, divisor: Range) -> Range? {
  claim (result is none) == divisor.has_zero()
  claim if result is some(quotient) { quotient.is_quotient_of(self, divisor) }

  @times(try divisor.inverse())
}

// This is none for a negative power of what could be zero.
pub fn Range.power(self, exponent: Int) -> Range? {
  base = if exponent < 0 { try @inverse() } else { self }
  raised = base.map(end => end.power(exponent.abs()) else panic("the power isn't negative"))

  // The square of -2 to 3 is least in the middle.
  if exponent > 0 and @has_zero() { raised.joined(Range(Number(0))) } else { raised }
}
