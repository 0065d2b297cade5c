// Exact arithmetic on the least and the most that something could be. A single figure is a range
// whose ends are equal.
import ./fraction { Fraction, fraction_of }
import ./number { Number }

part proofs/range

// Most amounts are single figures and are copied often, so those keep only their low end.
pub type Range { pub readonly low: Number, upper: Box<Number>? = none }
  claim @low.is_at_most(@high())

pub fn Range.high(self) -> read Number {
  if @upper is some(end) { end.value } else { @low }
}

pub spec type End = low | high

pub spec fn Range.at(self, end: End) -> Number {
  if end == :low { @low } else { @high() }
}

spec fn Range.least(self) -> Fraction { fraction_of(@low) }
spec fn Range.most(self) -> Fraction { fraction_of(@high()) }
spec fn Range.ends(self) -> [Fraction] { [@least(), @most()] }

pub spec fn Range.has(self, figure: Fraction) -> Bool {
  @least().is_at_most(figure) and figure.is_at_most(@most())
}

// Whether it's just the least and the most that a step can make of a figure in `a` and one in `b`.
// So it has every outcome, and each of its ends is one.
spec fn Range.is_span_of(
  self,
  a: Range,
  b: Range,
  step: fn(Fraction, Fraction) -> Fraction,
) -> Bool {
  (every x: Fraction {
    every y: Fraction {
      if a.has(x) and b.has(y) { @has(step(x, y)) }
    }
  })
    and every end in @ends() {
      any x in a.ends() {
        end.equals(step(x, b.least())) or end.equals(step(x, b.most()))
      }
    }
}

pub spec fn Range.is_sum_of(self, a: Range, b: Range) -> Bool {
  @low.is_sum_of(a.low, b.low) and @high().is_sum_of(a.high(), b.high())
}

// Whether its ends are those of `count`, each times `factor`.
pub spec fn Range.is_multiple_of(self, count: Range, factor: Number) -> Bool {
  (@low.is_product_of(count.low, factor) and @high().is_product_of(count.high(), factor))
    or (@low.is_product_of(count.high(), factor) and @high().is_product_of(count.low, factor))
}

pub spec fn Range.is_product_of(self, a: Range, b: Range) -> Bool {
  opaque
  @is_span_of(a, b, (x, y) => x.times(y))
}

pub spec fn Range.is_quotient_of(self, a: Range, b: Range) -> Bool {
  opaque
  @is_span_of(a, b, (x, y) => x.times(y.inverse()))
}

// Whether this is `whole` with a share of it added.
pub spec fn Range.is_increase_of(self, whole: Range, share: Range) -> Bool {
  opaque
  @is_span_of(whole, share, (x, y) => x.times(y.plus_one()))
}

pub fn Range.new(figure: Number) -> Range { Range { low: figure } }

fn ordered(take low: Number, take high: Number) -> Range {
  proved require low.is_at_most(high)
  claim result.low == low and result.high() == high

  if low == high { Range { low } } else { Range { low, upper: Box.of(high) } }
}

// The ends may come in either order.
pub fn Range.between(take one: Number, take other: Number) -> Range {
  if other.is_below(one) { ordered(other, one) } else { ordered(one, other) }
}

pub fn Range.is_single(self) -> Bool { @upper is none }

pub fn Range.has_zero(self) -> Bool {
  claim result == (@low.top() <= 0 <= @high().top())

  (@low.is_negative() or @low.numerator.is_zero()) and not @high().is_negative()
}

// Whether all of it is strictly between -1 and 1.
pub fn Range.is_fraction(self) -> Bool { @low.is_fraction() and @high().is_fraction() }

pub fn Range.bit_length(self) -> Int { max(@low.bit_length(), @high().bit_length()) }

// Changes each end. That's only right for a change that never turns back between them.
pub fn Range.map(self, change: fn(Number) -> Number) -> Range {
  low = change(@low)
  if @is_single() { Range(low) } else { Range.between(low, change(@high())) }
}

pub spec fn Range.is_join_of(self, a: Range, b: Range) -> Bool {
  @has(a.least())
    and @has(a.most())
    and @has(b.least())
    and @has(b.most())
    and (@low == a.low or @low == b.low)
    and (@high() == a.high() or @high() == b.high())
}

// The least range that has both.
pub fn Range.joined(self, other: Range) -> Range {
  claim result.is_join_of(self, other)

  ordered(
    if other.low.is_below(@low) { other.low } else { @low },
    if @high().is_below(other.high()) { other.high() } else { @high() },
  )
}

pub fn Range.plus(self, other: Range) -> Range {
  claim result.is_sum_of(self, other)

  low = @low.plus(other.low)
  if @is_single() and other.is_single() { return Range(low) }

  high = @high().plus(other.high())
  proof sum_has_ends_in_order(low, high, self, other)
  ordered(low, high)
}

pub fn Range.negated(self) -> Range {
  claim result.low.equals(-@high().top(), @high().bottom())
  claim result.high().equals(-@low.top(), @low.bottom())

  ordered(@high().negated(), @low.negated())
}

// It's never positive. It's `whole` with its sign changed, or as it was if that's negative already.
pub spec fn Range.is_deduction_of(self, whole: Range) -> Bool {
  @high().top() <= 0
    and (if whole.low.top() >= 0 {
      @low.equals(-whole.high().top(), whole.high().bottom())
        and @high().equals(-whole.low.top(), whole.low.bottom())
    })
    and if whole.low.top() < 0 and whole.high().top() <= 0 {
      @low == whole.low and @high() == whole.high()
    }
}

// Makes each of its figures negative, whichever side of zero it's on.
pub fn Range.deducted(self) -> Range {
  claim result.is_deduction_of(self)

  if not @low.is_negative() { return @negated() }
  zero = Number(0)
  if zero.is_below(@high()) { Range.between(@joined(@negated()).low, zero) } else { self }
}

pub fn Range.scaled(self, factor: Number) -> Range {
  claim result.is_multiple_of(self, factor)

  @map(end => end.times(factor))
}

pub fn Range.times(self, other: Range) -> Range {
  claim result.is_product_of(self, other)

  by_low = @scaled(other.low)
  if other.is_single() {
    proof by_low.spans_products(self, other, by_low, by_low)
    return by_low
  }

  by_high = @scaled(other.high())
  product = by_low.joined(by_high)

  // Every other product lies between those of the ends.
  proof product.spans_products(self, other, by_low, by_high)
  product
}

pub fn Range.increased_by(self, share: Range) -> Range {
  claim result.is_increase_of(self, share)

  factor = share.plus(Range(Number(1)))
  sum = @times(factor)
  proof sum.spans_increases(self, share, factor)
  sum
}

// Multiplies by `factor`, adds `offset`, and then divides by `divisor`.
pub fn Range.rescaled(self, factor: Int, offset: Int, divisor: Int) -> Range {
  proved require factor > 0 and divisor > 0
  claim every end: End {
    figure = @at(end)
    result.at(end)
      .equals(factor * figure.top() + offset * figure.bottom(), divisor * figure.bottom())
  }

  (low, high) = (@low.rescaled(factor, offset, divisor), @high().rescaled(factor, offset, divisor))
  proof @rescales_in_order(low, high, factor, offset, divisor)
  ordered(low, high)
}

// One divided by this range, which is none if that could be zero.
pub fn Range.inverse(self) -> Range? {
  claim (result is none) == @has_zero()

  if @has_zero() { return none }
  ordered(try @high().inverse(), try @low.inverse())
}

pub fn Range.over(self, divisor: Range) -> Range? {
  claim (result is none) == divisor.has_zero()
  claim if result is some(quotient) { quotient.is_quotient_of(self, divisor) }

  inverse = try divisor.inverse()
  quotient = @times(inverse)
  proof quotient.spans_quotients(self, divisor, inverse)
  quotient
}

// This is none for a negative power of what could be zero.
pub fn Range.power(self, exponent: Int) -> Range? {
  base = if exponent < 0 { try @inverse() } else { self }
  raised = base.map(end => end.power(exponent.abs()) else panic("the power isn't negative"))

  // The square of -2 to 3 is least in the middle.
  if exponent > 0 and @has_zero() { raised.joined(Range(Number(0))) } else { raised }
}
