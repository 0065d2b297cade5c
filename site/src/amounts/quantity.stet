// Arithmetic on amounts that have units.
import ./measure { Measure }
import ./number { Number }
import ./range { End, Range }
import ./unit { Base, percent_is_alone_of_its_kind }

// Past these, a line such as 9^9^9 would freeze the page. Thirty years of monthly interest fit.
const max_bits = 8192
const max_unit_power = 9

// `size` is the least and the most that it could be. It's in base units, so two quantities that
// belong together can be added as they are.
pub data Quantity { size: Range, measure: Measure = Measure {} }

pub type Refusal =
  | cant_add(Measure, Measure)
  | cant_convert(Measure, Measure)
  | not_a_rate(Measure, Measure)
  | divided_by_zero
  | may_divide_by_zero
  | odd_power
  | range_as_power
  | too_large

// Whether it's exactly this many of its own units.
pub spec fn Quantity.has_count(self, count: Range) -> Bool {
  @size.is_multiple_of(count, @measure.size())
}

pub fn Quantity.new(count: Range, measure: Measure) -> Quantity {
  claim result.measure == measure and result.has_count(count)

  Quantity { size: count.scaled(measure.size()), measure }
}

// How many of its own units it is.
pub fn Quantity.count(self) -> Range {
  claim @has_count(result)

  unit = @measure.size()
  @size.map(end => end.over(unit) else panic("no unit's size is zero"))
}

pub fn Quantity.is_percentage(self) -> Bool { @measure.is_just(:percent) }

// Whether multiplying by it takes a part of something, as 8% and 0.5 do.
pub fn Quantity.is_share(self) -> Bool { @bare().measure.is_plain() and @size.is_fraction() }

// 8% becomes 0.08.
fn Quantity.bare(self) -> Quantity {
  Quantity { size: @size, measure: @measure.without(:percent) }
}

pub fn Quantity.is_too_large(self) -> Bool {
  @size.bit_length() > max_bits or @measure.terms.any(term => term.power.abs() > max_unit_power)
}

// Every sum, difference and total is made here.
pub fn Quantity.plus(take self, other: Quantity) -> Quantity {
  claim succeeds == @measure.belongs_with(other.measure)
  claim if succeeds {
    result.size.is_sum_of(@size, other.size) and result.measure == @measure
  }

  if not @measure.belongs_with(other.measure) { fail Refusal.cant_add(@measure, other.measure) }
  Quantity { size: @size.plus(other.size), measure: @measure }
}

// What "+" means. A percentage is taken of what it's added to, as in $50 + 8%.
pub fn Quantity.increased_by(self, other: Quantity) -> Quantity {
  claim if succeeds and not other.is_percentage() {
    result.size.is_sum_of(@size, other.size)
      and every base: Base { @measure.dimension(base) == other.measure.dimension(base) }
  }

  claim if other.is_percentage() and not @is_percentage() {
    succeeds and result.measure == @measure and result.size.is_increase_of(@size, other.size)
  }

  if other.is_percentage() and not @is_percentage() {
    return Quantity { size: @size.increased_by(other.size), measure: @measure }
  }

  @plus(other)
}

pub fn Quantity.negated(self) -> Quantity { Quantity { size: @size.negated(), measure: @measure } }

// Whether this is just a times b, in its amount and in what it measures. Percent and "each" measure
// nothing, and may drop out.
pub spec fn Quantity.is_product_of(self, a: Quantity, b: Quantity) -> Bool {
  @size.is_product_of(a.size, b.size) and every base: Base {
    base is :percent | :item
      or @measure.degree(base) == a.measure.degree(base) + b.measure.degree(base)
  }
}

// The same for a divided by b.
pub spec fn Quantity.is_quotient_of(self, a: Quantity, b: Quantity) -> Bool {
  @size.is_quotient_of(a.size, b.size) and every base: Base {
    base is :percent | :item
      or a.measure.degree(base) == @measure.degree(base) + b.measure.degree(base)
  }
}

pub fn Quantity.times(self, other: Quantity) -> Quantity {
  claim result.is_product_of(self, other)

  Quantity { size: @size.times(other.size), measure: measure_of_product(@measure, other.measure) }
}

fn measure_of_product(left: Measure, right: Measure) -> Measure {
  product = left.without(:percent).times(right.without(:percent))

  // A count uses up a price's "each", so 12 times $3 each is $36.
  is_counted = left.is_count() or right.is_count() or product.dimension(:item) > 0
  if is_counted { product.without(:item) } else { product }
}

// Takes the money in a product such as "3 days x $40" to be the price of one of its units.
pub fn Quantity.as_cost(self) -> Quantity {
  claim result.has_count(@count())
  claim result.measure.terms == @measure.terms.filter(term => term.unit.kind.is_money)

  Quantity(@count(), Measure { terms: @measure.terms.filter(term => term.unit.kind.is_money) })
}

pub fn Quantity.over(self, divisor: Quantity) -> Quantity {
  claim succeeds == not divisor.size.has_zero()
  claim if succeeds { result.is_quotient_of(self, divisor) }

  size = @size.over(divisor.size) else fail refusal_to_divide_by(divisor.size)
  if divisor.measure.is_plain() { return Quantity { size, measure: @measure } }
  Quantity { size, measure: measure_of_product(@measure, divisor.measure.power(-1)) }
}

fn refusal_to_divide_by(divisor: Range) -> Refusal {
  if divisor.is_single() { :divided_by_zero } else { :may_divide_by_zero }
}

// What "at" means. "3 hours at 60 mph" multiplies, but "180 miles at 60 mph" has to divide. In
// "3 days at $40", the price is for each day.
pub fn Quantity.at(self, rate: Quantity) -> Quantity {
  // A price for some unit takes an amount just when that measures what the unit does.
  claim if @measure.terms is [size]
      and rate.measure.terms is [money, per]
      and size.power > 0
      and not size.unit.kind.is_money
      and size.unit is not :percent | :item
      and money.power == 1
      and money.unit.kind.is_money
      and per.power < 0
      and per.unit != :item {
    succeeds
      == (size.unit.kind.base == per.unit.kind.base
        and size.power * size.unit.kind.power == -per.power * per.unit.kind.power)
  }

  // Any rate multiplies an amount of what it's for, and divides an amount of what it gives.
  claim if @measure.terms is [own]
      and rate.measure.terms is [given, per]
      and (own.power, given.power, per.power) == (1, 1, -1)
      and own.unit.kind is not :percent | :item
      and given.unit.kind != per.unit.kind {
    if own.unit.kind == per.unit.kind {
      succeeds and result.is_product_of(self, rate)
    } else if own.unit.kind == given.unit.kind and not rate.size.has_zero() {
      succeeds and result.is_quotient_of(self, rate)
    }
  }

  claim if @is_percentage() or rate.is_percentage() or @measure.is_plain() {
    succeeds and result.is_product_of(self, rate)
  }

  (own, other) = (@measure, rate.measure)
  if own.is_size_beside(other) { fail Refusal.not_a_rate(other, own) }
  if other.is_per(own) or own.is_per(other) or own.is_count() or @is_percentage() {
    return @times(rate)
  }

  spec bare = rate.bare().measure
  prove every term in other.terms { term.unit == :percent or bare.terms.has(term) }
  prove if rate.is_percentage() { bare.terms.is_empty() }
  if rate.bare().measure.is_count() { return @times(rate) }
  if other.is_rate() and other.power(-1).is_per(own) { return @over(rate) }
  if own.has_money() or own.is_rate() or not other.has_money() {
    fail Refusal.not_a_rate(other, own)
  }

  Quantity { size: @count() }.times(rate)
}

// What "for" means, as in "$40 a day for 3 days" or "$25 an hour for 3 movers".
pub fn Quantity.lasting(self, extent: Quantity) -> Quantity {
  claim if succeeds { result.is_product_of(self, extent) }
  claim if @measure.terms is [_, per] and extent.measure.terms is [own] {
    if (own.power, per.power) == (1, -1) and own.unit.kind == per.unit.kind and own.unit != :item {
      succeeds
    }
  }

  is_rate = @measure.is_per(extent.measure)
    or extent.measure.is_per(@measure)
    or (@measure.is_rate() and extent.measure.is_plain())
  if not is_rate { fail Refusal.not_a_rate(@measure, extent.measure) }
  @times(extent)
}

pub fn Quantity.raised_to(self, exponent: Quantity) -> Quantity {
  if not exponent.measure.is_plain() { fail Refusal.odd_power }
  if not exponent.size.is_single() { fail Refusal.range_as_power }
  power = exponent.size.low.to_int() else fail Refusal.odd_power
  limit = max_bits / max(@size.bit_length() - 1, 1)
  if not (-limit <= power <= limit) { fail Refusal.too_large }

  size = @size.power(power) else fail refusal_to_divide_by(@size)
  Quantity { size, measure: @bare().measure.power(power) }
}

// F = 9/5 C + 32
pub spec fn is_same_heat(celsius: Range, fahrenheit: Range) -> Bool {
  every end: End {
    degrees = celsius.at(end)
    fahrenheit.at(end).equals(9 * degrees.top() + 160 * degrees.bottom(), 5 * degrees.bottom())
  }
}

// The same amount in other units. A plain number just takes the units, unless they're percent.
pub fn Quantity.converted_to(self, measure: Measure) -> Quantity {
  spec to_fahrenheit = @measure.is_just(:celsius) and measure.is_just(:fahrenheit)
  spec to_celsius = @measure.is_just(:fahrenheit) and measure.is_just(:celsius)
  claim if to_fahrenheit { succeeds and is_same_heat(@size, result.size) }
  claim if to_celsius { succeeds and is_same_heat(result.size, @size) }
  claim if succeeds and not measure.is_count() { result.measure == measure }

  // Converting never changes how much there is, or what it's of.
  claim if succeeds
      and not (@measure.is_plain() or measure.is_count() or to_fahrenheit or to_celsius) {
    result.size == @size and every base: Base {
      base == :percent or measure.degree(base) == @measure.degree(base)
    }
  }

  claim if @measure.terms is [from]
      and measure.terms is [to]
      and from.unit.kind == to.unit.kind
      and from.power == to.power {
    succeeds
  }

  claim if @measure.is_plain() {
    succeeds
      and if measure.is_just(:percent) { result.size == @size } else { result.has_count(@size) }
  }

  // So much a month is the same rate when it's given per week.
  claim if @measure.terms is [given, from]
      and measure.terms is [to]
      and (given.power, from.power, to.power) == (1, -1, -1)
      and (from.unit.kind, to.unit.kind) is (:time, :time) {
    succeeds and result.size == @size and result.measure.terms == [given, to]
  }

  if @measure.is_plain() and not measure.is_just(:percent) { return Quantity(@size, measure) }
  if measure.is_count() { return @for_each(measure) }
  if @temperature_in(measure) is some(size) { return Quantity { size, measure } }

  (own, other) = (@bare().measure, measure.without(:percent))
  proof percent_is_alone_of_its_kind()
  prove if @measure.terms is [from]
      and measure.terms is [to]
      and from.unit.kind == to.unit.kind
      and from.power == to.power {
    (from.unit == :percent) == (to.unit == :percent)
      and every base: Base { own.degree(base) == other.degree(base) }
  }

  if not own.converts_to(other) { fail Refusal.cant_convert(@measure, measure) }

  Quantity { size: @size, measure }
}

// "rent per week" changes the period of a rate, or gives one to an amount that has none.
fn Quantity.for_each(self, period: Measure) -> Quantity {
  measure = @measure.with_period(period)
  if measure.converts_to(@measure) { return Quantity { size: @size, measure } }
  Quantity(@count(), Measure { terms: @measure.terms + period.terms })
}

fn Quantity.temperature_in(self, scale: Measure) -> Range? {
  claim if @measure.is_just(:celsius) and scale.is_just(:fahrenheit) {
    result is some(degrees) and is_same_heat(@size, degrees)
  }

  claim if @measure.is_just(:fahrenheit) and scale.is_just(:celsius) {
    result is some(degrees) and is_same_heat(degrees, @size)
  }

  if @measure.is_just(:celsius) and scale.is_just(:fahrenheit) { return @size.rescaled(9, 160, 5) }

  if @measure.is_just(:fahrenheit) and scale.is_just(:celsius) { return @size.rescaled(5, -160, 9) }

  none
}

// Rounds to a whole number of its own units.
pub fn Quantity.rounded(self, rounding: Round) -> Quantity {
  Quantity(@count().map(end => Number.decimal(end.digits(0, rounding: rounding), 0)), @measure)
}
