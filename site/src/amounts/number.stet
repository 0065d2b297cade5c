// Exact arithmetic. A Number is a fraction of two whole numbers of any size, so nothing is rounded
// until it's shown.
import big { Integer }

pub type Number { pub readonly numerator: Integer, pub readonly denominator: Integer }
  claim @denominator.value() > 0

pub spec fn Number.top(self) -> Int { @numerator.value() }
pub spec fn Number.bottom(self) -> Int { @denominator.value() }

// Whether this is exactly the fraction top / bottom.
pub spec fn Number.equals(self, top: Int, bottom: Int) -> Bool {
  @top() * bottom == top * @bottom()
}

pub spec fn Number.is_sum_of(self, a: Number, b: Number) -> Bool {
  @equals(a.top() * b.bottom() + b.top() * a.bottom(), a.bottom() * b.bottom())
}

pub spec fn Number.is_product_of(self, a: Number, b: Number) -> Bool {
  @equals(a.top() * b.top(), a.bottom() * b.bottom())
}

pub spec fn Number.is_at_most(self, other: Number) -> Bool {
  @top() * other.bottom() <= other.top() * @bottom()
}

// A sum is the same whichever way its first part is written as a fraction.
pub proof fn adds_to_any_form(sum: Number, a: Number, b: Number, top: Int, bottom: Int) {
  require sum.is_sum_of(a, b) and a.equals(top, bottom)
  claim sum.equals(top * b.bottom() + b.top() * bottom, bottom * b.bottom())
}

// A product is the same whichever way its factors are written as fractions.
pub proof fn multiplies_in_any_form(
  product: Number,
  a: Number,
  b: Number,
  first: (Int, Int),
  second: (Int, Int),
) {
  require product.is_product_of(a, b)
    and a.equals(first.0, first.1)
    and b.equals(second.0, second.1)
  claim product.equals(first.0 * second.0, first.1 * second.1)

  cancels(
    product.top() * (first.1 * second.1),
    first.0 * second.0 * product.bottom(),
    a.bottom() * b.bottom(),
  )
}

proof fn cancels(a: Int, b: Int, factor: Int) {
  require factor != 0 and a * factor == b * factor
  claim a == b
}

pub fn Number.new(whole: Int) -> Number {
  claim result.top() == whole and result.bottom() == 1

  Number { numerator: Integer.from_int(whole), denominator: Integer.from_int(1) }
}

// The library's gcd isn't proved, so a fraction is only reduced by what's seen to divide it.
fn reduced(numerator: Integer, denominator: Integer) -> Number {
  proved require denominator.value() > 0
  claim result.equals(numerator.value(), denominator.value())

  if denominator.to_int() == 1 { return Number { numerator, denominator } }

  common = numerator.magnitude.gcd(denominator.magnitude).to_integer()
  if divide_evenly(numerator, common) is some(top)
      and divide_evenly(denominator, common) is some(bottom) {
    return Number { numerator: top, denominator: bottom }
  }

  Number { numerator, denominator }
}

fn divide_evenly(whole: Integer, divisor: Integer) -> Integer? {
  claim if result is some(part) { part.value() * divisor.value() == whole.value() }

  division = try whole.div_rem_floor(divisor)
  if division.remainder.is_zero() { division.quotient } else { none }
}

// The number that has these digits, of which the last `places` come after the decimal point.
pub fn Number.decimal(digits: Integer, places: Size) -> Number {
  claim result.equals(digits.value(), big.power(10, places))

  reduced(digits, Integer.from_int(10).pow(places))
}

// Reads digits that may have a decimal point, such as "12" or "0.35".
pub fn Number.parse(text: Str) -> Number? {
  (whole, after_point) = text.cut('.')
  fraction = after_point else ""
  Number.decimal(try Integer.parse_decimal("{whole}{fraction}"), fraction.size)
}

pub fn Number.plus(self, other: Number) -> Number {
  claim result.is_sum_of(self, other)

  reduced(
    @numerator.mul(other.denominator).add(other.numerator.mul(@denominator)),
    @denominator.mul(other.denominator),
  )
}

pub fn Number.negated(self) -> Number {
  claim result.top() == -@top() and result.bottom() == @bottom()

  Number { numerator: @numerator.neg(), denominator: @denominator }
}

pub fn Number.times(self, other: Number) -> Number {
  claim result.equals(@top() * other.top(), @bottom() * other.bottom())

  reduced(@numerator.mul(other.numerator), @denominator.mul(other.denominator))
}

// One divided by this number, which is none for zero.
pub fn Number.inverse(self) -> Number? {
  claim (result is none) == (@top() == 0)
  claim if result is some(inverse) { inverse.equals(@bottom(), @top()) }

  if @numerator.is_zero() { return none }
  if @is_negative() {
    return Number { numerator: @denominator.neg(), denominator: @numerator.neg() }
  }

  Number { numerator: @denominator, denominator: @numerator }
}

pub fn Number.over(self, divisor: Number) -> Number? {
  claim (result is none) == (divisor.top() == 0)
  claim if result is some(quotient) { @is_product_of(quotient, divisor) }

  @times(try divisor.inverse())
}

// Multiplies by `factor`, adds `offset`, and then divides by `divisor`.
pub fn Number.rescaled(self, factor: Int, offset: Int, divisor: Int) -> Number {
  proved require divisor > 0
  claim result.equals(factor * @top() + offset * @bottom(), divisor * @bottom())

  reduced(
    @numerator.mul_int(factor).add(@denominator.mul_int(offset)),
    @denominator.mul_int(divisor),
  )
}

pub fn Number.halved(self) -> Number { @over(Number(2)) else panic("2 isn't zero") }

// This is none for a negative power of zero.
pub fn Number.power(self, exponent: Int) -> Number? {
  claim if result is some(raised) {
    if exponent >= 0 {
      raised.equals(big.power(@top(), exponent), big.power(@bottom(), exponent))
    } else {
      raised.equals(big.power(@bottom(), -exponent), big.power(@top(), -exponent))
    }
  }

  count = exponent.abs()
  raised = Number { numerator: @numerator.pow(count), denominator: @denominator.pow(count) }
  if exponent < 0 { raised.inverse() } else { raised }
}

pub fn Number.is_negative(self) -> Bool { @numerator.compare(Integer.from_int(0)) < 0 }

pub fn Number.magnitude(self) -> Number {
  claim result.top() == max(@top(), -@top()) and result.bottom() == @bottom()

  if @is_negative() { @negated() } else { self }
}

pub fn Number.is_below(self, other: Number) -> Bool {
  claim result == not other.is_at_most(self)

  @numerator.mul(other.denominator).compare(other.numerator.mul(@denominator)) < 0
}

// Whether it's strictly between -1 and 1.
pub fn Number.is_fraction(self) -> Bool { @numerator.abs().compare(@denominator) < 0 }

pub fn Number.to_int(self) -> Int? { (try divide_evenly(@numerator, @denominator)).to_int() }

// How many bits the longer half of the fraction takes.
pub fn Number.bit_length(self) -> Int {
  max(@numerator.magnitude.bit_length(), @denominator.magnitude.bit_length())
}

// The digits that are left once it's rounded to this many decimal places.
pub fn Number.digits(self, places: Size, rounding: Round = :half_up) -> Integer {
  spec shifted = @top() * big.power(10, places)
  claim if rounding == :half_up {
    -@bottom() <= 2 * (result.value() * @bottom() - shifted) <= @bottom()
  }

  claim if rounding == :half_up and @top() >= 0 { result.value() >= 0 }

  @numerator.mul(Integer.from_int(10).pow(places)).div_rounded(@denominator, rounding)
    else panic("a denominator is never zero")
}
