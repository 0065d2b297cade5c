// A measure is the units of an amount, such as dollars per day or square feet.
import big
import ./number { Number }
import ./unit { Base, Kind, Unit }

pub data Term { unit: Unit, power: Int = 1 }

// A plain number's measure has no terms.
pub data Measure { terms: List<Term> = [] }

pub fn Measure.new(unit: Unit, power: Int = 1) -> Measure {
  Measure { terms: [Term { unit, power }] }
}

// Nothing cancels here, so that "8 hours a day" stays a rate.
pub fn Measure.per(take self, other: Measure) -> Measure {
  Measure { terms: @terms + other.power(-1).terms }
}

pub fn Measure.power(self, exponent: Int) -> Measure {
  claim every base: Base { result.degree(base) == exponent * @degree(base) }

  if exponent == 0 { return Measure {} }
  terms = @terms.map(term => Term { ..term, power: term.power * exponent })
  prove every base: Base { degree_of(terms, base) == exponent * degree_of(@terms, base) } by {
    degree_scales(@terms, terms, exponent, base)
  }

  Measure { terms }
}

proof fn degree_scales(terms: [Term], raised: [Term], exponent: Int, base: Base) {
  require raised.size == terms.size
  require every at, term in terms {
    raised[at].unit == term.unit and raised[at].power == term.power * exponent
  }

  claim degree_of(raised, base) == exponent * degree_of(terms, base)

  last = terms.size - 1
  if last >= 0 { degree_scales(terms[..last], raised[..last], exponent, base) }
}

pub fn Measure.without(self, unit: Unit) -> Measure {
  claim every base: Base {
    base == unit.kind.base or result.degree(base) == @degree(base)
  }

  claim if @terms is [only] {
    result.terms == if only.unit == unit { [] } else { [only] }
  }

  Measure { terms: @terms.filter(term => term.unit != unit) }
}

// Dollars, or dollars per month, become dollars per week.
pub fn Measure.with_period(self, period: Measure) -> Measure {
  Measure { terms: @terms.filter(term => term.power > 0 or term.unit.kind != :time) + period.terms }
}

pub fn Measure.is_plain(self) -> Bool { @terms.is_empty() }
pub fn Measure.is_just(self, unit: Unit) -> Bool { @terms == [Term { unit }] }
pub fn Measure.is_rate(self) -> Bool { @terms.any(term => term.power < 0) }
pub fn Measure.has_money(self) -> Bool { @terms.any(term => term.unit.kind.is_money) }

// Whether it says how many things there are, as 12 and "2 a day" do.
pub fn Measure.is_count(self) -> Bool { @terms.all(term => term.power < 0 and term.unit != :item) }

fn Term.power_of(self, base: Base) -> Int {
  if @unit.kind.base == base { @power * @unit.kind.power } else { 0 }
}

spec fn degree_of(terms: [Term], base: Base) -> Int { terms.sum(term => term.degree(base)) }

spec fn Term.degree(self, base: Base) -> Int {
  if @unit.kind.base == base { @power * @unit.kind.power } else { 0 }
}

// What `dimension` works out, in arithmetic that can't overflow.
pub spec fn Measure.degree(self, base: Base) -> Int { degree_of(@terms, base) }

// The power of one base. For a speed, that's 1 for length and -1 for time.
pub fn Measure.dimension(self, base: Base) -> Int {
  claim result == @degree(base)

  @terms.sum(term => term.power_of(base))
}

spec fn Measure.degree_above_line(self, base: Base) -> Int {
  @terms.sum(term => max(term.degree(base), 0))
}

fn Measure.dimension_above_line(self, base: Base) -> Int {
  claim result == @degree_above_line(base)

  @terms.sum(term => max(term.power_of(base), 0))
}

pub fn Measure.converts_to(self, other: Measure) -> Bool {
  claim result == every base: Base { @degree(base) == other.degree(base) }

  Base.all.all(base => @dimension(base) == other.dimension(base))
}

// The sort of thing that a measure measures, such as dollars, or length per time.
pub spec data Sort { degrees: List<(Int, Int)> }

pub spec fn Measure.sort(self) -> Sort {
  opaque
  Sort { degrees: Base.all.map(base => (@degree(base), @degree_above_line(base))) }
}

proof fn sorts_go_by_degrees(a: Measure, b: Measure) {
  claim (a.sort() == b.sort()) == every base: Base {
    a.degree(base) == b.degree(base) and a.degree_above_line(base) == b.degree_above_line(base)
  }

  prove every base: Base {
    b.sort().degrees[Int(base)] == (b.degree(base), b.degree_above_line(base))
  }
}

// Whether two amounts can be added. That takes more than converting, or hours per day could be
// added to a plain number, and gallons per mile to acres.
pub fn Measure.belongs_with(self, other: Measure) -> Bool {
  claim if result {
    every base: Base { @dimension(base) == other.dimension(base) }
  }

  claim result == (@sort() == other.sort())

  proof sorts_go_by_degrees(self, other)
  if self == other { return true }
  @converts_to(other)
    and Base.all.all(base => @dimension_above_line(base) == other.dimension_above_line(base))
}

// Miles go with kilometers, and never with hours, acres or a plain number.
pub proof fn units_belong_with_their_kind(a: Unit, b: Unit) {
  claim Measure(a).belongs_with(Measure(b)) == (a.kind == b.kind)
  claim not Measure(a).belongs_with(Measure {})
}

// Whether this is a rate for each of what `other` measures, as dollars per day is for weeks.
pub fn Measure.is_per(self, other: Measure) -> Bool {
  claim if other.terms is [amount]
      and amount.power == 1
      and (every term in @terms { term.power >= -1 }) {
    result == any term in @terms {
      term.power == -1 and term.unit != :item and term.unit.kind == amount.unit.kind
    }
  }

  @terms.any(below => below.power < 0 and other.uses_up(below))
}

fn Measure.uses_up(self, below: Term) -> Bool {
  claim if @terms is [own] and own.power == 1 and below.power == -1 {
    result == (below.unit != :item and below.unit.kind == own.unit.kind)
  }

  if below.unit == :item { return @is_count() }
  base = below.unit.kind.base
  @dimension_above_line(base) == -below.power_of(base)
}

// Whether this can only describe what a price is for, as feet do beside dollars per day.
pub fn Measure.is_size_beside(self, price: Measure) -> Bool {
  not @has_money()
    and @terms.any(term => term.power > 0 and term.unit is not :percent | :item)
    and price.terms.any(term => term.power > 0 and term.unit.kind.is_money)
    and price.terms.any(term => term.power < 0 and term.unit != :item)
    and not price.is_per(self)
}

// As in dollars times days, whether or not the dollars are for "each".
pub fn Measure.is_money_times_unit(self) -> Bool {
  claim if result {
    @terms.size > 1
      and @has_money()
      and every term in @terms { term.power > 0 or term.unit == :item }
  }

  claim if @terms is [first, second] and (first.power, second.power) == (1, 1) {
    result == (first.unit.kind.is_money != second.unit.kind.is_money)
  }

  @terms.count(term => term.unit.kind.is_money) == 1
    and @terms.any(term => term.power > 0 and not term.unit.kind.is_money)
    and @terms.all(term => if term.unit.kind.is_money {
      term.power == 1
    } else {
      term.power > 0 or term.unit == :item
    })
}

pub fn Measure.has_units_of(self, other: Measure) -> Bool {
  @terms.all(term => other.terms.has(term)) and other.terms.all(term => @terms.has(term))
}

pub fn Measure.is_length_or_area(self) -> Bool { not @is_rate() and @dimension(:length) is 1 | 2 }

pub fn Measure.is_weight_or_volume(self) -> Bool {
  not @is_rate() and (@dimension(:mass) == 1 or @dimension(:length) == 3)
}

pub fn Measure.shares_base_with(self, other: Measure) -> Bool {
  @terms.any(own => other.terms.any(term => term.unit.kind.base == own.unit.kind.base))
}

// The measure of a product. Units of one kind merge, so dollars per day times weeks is dollars.
pub fn Measure.times(self, other: Measure) -> Measure {
  claim every base: Base { result.degree(base) == @degree(base) + other.degree(base) }

  if @is_plain() { return other }
  if other.is_plain() { return self }

  // Of each kind, only the best pair's side of the line merges, so hours per day times days per
  // week is still a rate.
  var terms = @terms, merged = List<(Kind, Bool)>()
  factors = other.terms.sorted_by(term => @terms.map(own => own.distance(term)).min() else 0)
  for done, term in factors {
    invariant every base: Base {
      degree_of(terms, base) == @degree(base) + degree_of(factors[..done], base)
    }

    at = term.partner_among(terms[..@terms.size])
    if at is some(partner) and not merged.has((term.unit.kind, term.power < 0)) {
      terms[partner].power += term.power
      merged.push((term.unit.kind, term.power > 0))
    } else {
      terms.push(term)
    }
  }

  Measure { terms: terms.filter(term => term.power != 0) }.without_canceled_lengths()
}

fn Term.partner_among(self, terms: [Term]) -> Size? {
  claim if result is some(at) { at < terms.size and terms[at].unit.kind == @unit.kind }

  terms.find_where(other => other.distance(self) == 0)
    else terms.find_where(other => other.cancels(self))
    else terms.find_where(other => other.merges_with(self))
}

fn Term.cancels(self, other: Term) -> Bool {
  @unit.kind == other.unit.kind and @power * other.power < 0
}

// Days times hours stay as they're written, so that a price can be for one of each.
fn Term.merges_with(self, other: Term) -> Bool {
  @unit == other.unit or (@unit.kind == other.unit.kind and (@unit.kind != :time or @power < 0))
}

// Terms that are closer make a better pair to merge.
fn Term.distance(self, other: Term) -> Int {
  if not @cancels(other) { 2 } else if @unit != other.unit { 1 } else { 0 }
}

// Acres over square feet is a plain number, though they aren't units of one kind.
fn Measure.without_canceled_lengths(self) -> Measure {
  claim every base: Base { result.degree(base) == @degree(base) }

  if @dimension(:length) != 0 { return self }
  Measure { terms: @terms.filter(term => term.unit.kind.base != :length) }
}

// The product of the units' sizes, each to its power, as a fraction that's never reduced.
pub spec fn exact_size(terms: [Term]) -> (Int, Int) {
  last = terms.last() else return (1, 1)
  (rest, own) = (exact_size(terms[..terms.size - 1]), last.exact_size())
  (rest.0 * own.0, rest.1 * own.1)
}

spec fn Term.exact_size(self) -> (Int, Int) {
  size = @unit.exact_size()
  if @power >= 0 {
    (big.power(size.top(), @power), big.power(size.bottom(), @power))
  } else {
    (big.power(size.bottom(), -@power), big.power(size.top(), -@power))
  }
}

// The size of one of these, in base units.
pub fn Measure.size(self) -> Number {
  claim result.equals(exact_size(@terms).0, exact_size(@terms).1)

  var size = Number(1)
  for at, term in @terms {
    spec so_far = exact_size(@terms[..at])

    // The running product is exact, though it may be in lower terms.
    invariant size.equals(so_far.0, so_far.1)

    spec before = size
    factor = term.unit.exact_size().power(term.power) else panic("no unit's size is zero")
    size = size.times(factor)
    proof number.multiplies_in_any_form(size, before, factor, so_far, term.exact_size())
  }

  size
}
