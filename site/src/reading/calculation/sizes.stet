// Tells the size of a thing from how much of it there is. The length is multiplied in "30 ft rope
// at $2 a foot", but in "26 ft truck at $40 a day" it only describes the truck.
import ../../amounts/measure { Measure }
import ../formula { Operator }
import ../mistake { Mistake }
import ../pieces/phrases { read_rate }
import ../pieces/piece { Piece }
import ../scope { Scope }
import ../tokens/tokens { Span }
import ../vocabulary/words
import ./parser { parse }

// One amount of a product, and the operator before it.
data Factor { link: Piece?, pieces: List<Piece>, measure: Measure }

// `price` is the position of the first factor that has money.
data Product { factors: List<Factor>, price: Size }

// `earlier` are the runs before this one, and `line` has the words around them too.
pub fn without_sizes(
  run: [Piece],
  earlier: [List<Piece>],
  line: [Piece],
  scope: Scope,
) -> List<Piece> {
  var kept = List<Piece>(), start: Size = 0
  for end in 0..=run.size {
    if end < run.size and not ends_product(run[end], end == start) { continue }

    if product_of(run[start..end], scope) is some(product) {
      product.refuse_doubtful_sizes(line)
      if start == 0 and product.count_among(earlier, line) is some(count) {
        kept.extend([count, Piece { ..count, meaning: :operator(:times), highlights: [] }])
      }

      kept.append(product.pieces_without_sizes())
    } else {
      kept.extend(run[start..end])
    }

    if end < run.size { kept.push(run[end]) }
    start = end + 1
  }

  kept
}

fn ends_product(piece: Piece, is_first: Bool) -> Bool {
  match piece.meaning {
    :operator(operator) => operator == :off or operator.precedence < Operator.times.precedence
    :change(change) => change != :negate or is_first
    else => false
  }
}

// This is none unless there's a price to multiply, and the units of every factor are known. After a
// change such as "rounded", the pieces begin with an operator, and have no first factor.
fn product_of(pieces: [Piece], scope: Scope) -> Product? {
  if pieces.size < 3 or pieces[0].meaning is :operator(_) { return none }

  var factors = List<Factor>(), start: Size = 0
  for end in 0..=pieces.size {
    if end < pieces.size and not is_link(pieces[end]) { continue }
    measure = try scope.measure_of(parse(pieces[start..end], scope))
    factors.push(Factor { link: pieces[..start].last(), pieces: pieces[start..end], measure })
    start = end + 1
  }

  price = try factors.find_where(factor => factor.measure.has_money())
  if factors[price].divides() { none } else { Product { factors, price } }
}

fn is_link(piece: Piece) -> Bool { piece.meaning is :operator(operator) and operator != :power }

fn Factor.divides(self) -> Bool { @link?.meaning == some(:operator(:over)) }
fn Factor.multiplies(self) -> Bool { @link?.meaning == some(:operator(:times)) }
fn Factor.span(self) -> Span { @pieces[0].span.through(@pieces[@pieces.size - 1].span) }

fn Product.pieces_without_sizes(self) -> List<Piece> {
  var pieces = List<Piece>()
  for at, factor in @factors {
    if @ignores(at) { continue }
    if not pieces.is_empty() and factor.link is some(link) { pieces.push(link) }
    pieces.extend(factor.pieces)
  }

  pieces
}

// Half of a division can't be left out.
fn Product.ignores(self, at: Size) -> Bool {
  at < @price and @is_size(at) and not @factors[..@price].any(factor => factor.divides())
}

// Whether the price is for some other kind of unit than this factor's.
fn Product.is_size(self, at: Size) -> Bool {
  (measure, price) = (@factors[at].measure, @factors[@price].measure)
  measure.is_size_beside(price)
    and not @converts(at)
    and not (measure.dimension(:length) > 0 and @is_priced_by_its_lengths())
}

// As in "12 ft by 10 ft at $2 per sq ft".
fn Product.is_priced_by_its_lengths(self) -> Bool {
  @factors.sum(factor => factor.measure.dimension(:length)) == 0
}

// Whether a factor is turned into something else, as miles are into gallons by "at 10 mpg".
fn Product.converts(self, at: Size) -> Bool {
  measure = @factors[at].measure
  for place, other in @factors {
    is_rate = measure.is_rate() or other.measure.is_rate() or other.divides()
    if place != at and place != @price and is_rate and measure.shares_base_with(other.measure) {
      return true
    }
  }

  false
}

fn Product.refuse_doubtful_sizes(self, line: [Piece]) {
  price = @factors[@price].measure
  for at, factor in @factors {
    if at > @price and not factor.multiplies() { continue }

    if @is_size(at) and not @ignores(at) {
      fail Mistake.size_times_price(price, factor.measure)
    } else if @ignores(at) {
      if @has_bare_side(at) and not @has_plural_after(factor.span(), line) {
        fail Mistake.count_or_side
      }
    } else if at != @price
        and not price.without(:item).is_rate()
        and has_noun_after(factor.span(), line)
        and not @converts(at) {
      if factor.measure.is_length_or_area() { fail Mistake.size_or_quantity }
      if factor.measure.is_weight_or_volume() and @is_for_each(line) {
        fail Mistake.pack_or_quantity
      }
    }
  }
}

// After a name or a bracket, "each" or "a bottle" isn't part of the price's units.
fn Product.is_for_each(self, line: [Piece]) -> Bool {
  price = @factors[@price]
  after = line.filter(piece => piece.span.start >= price.span().end).map(piece => piece.first)
  price.measure.dimension(:item) < 0 or read_rate(after, 0)?.value.is_just(:item) == true
}

// The bare number is a side in "10 x 10 ft unit", and a count in "2 x 26 ft trucks".
fn Product.has_bare_side(self, at: Size) -> Bool {
  (size, next) = (@factors[at], @factors[at + 1])
  size.measure.dimension(:length) == 1
    and ((size.multiplies() and @factors[at - 1].measure.is_plain())
      or (next.multiplies() and next.measure.is_plain()))
}

// The amount that only a size parted from the price, as in "2 trucks, 26 ft, at $40 a day".
fn Product.count_among(self, earlier: [List<Piece>], line: [Piece]) -> Piece? {
  if not @ignores(0) { return none }

  price = @factors[@price].measure
  [count] = try earlier.last_where(
    run => not run[0].has_units(units => units.is_size_beside(price))
  ) else return none
  is_counted = if count.is_plain() {
    count.first.text == "one" or @has_plural_after(count.span, line)
  } else {
    count.has_units(units => price.is_per(units))
      and not @factors.any(factor => price.is_per(factor.measure))
  }

  if is_counted { count } else { none }
}

fn Product.has_plural_after(self, span: Span, line: [Piece]) -> Bool {
  end = @factors[@price].span().start
  line.any(
    piece => span.end <= piece.span.start < end
      and piece.is_word()
      and words.is_plural(piece.first.text)
  )
}

// The full stop in "30 ft. rope" belongs to the unit.
fn has_noun_after(span: Span, line: [Piece]) -> Bool {
  next = line.first_where(piece => piece.span.start >= span.end and piece.first.text != ".")
    else return false
  next.is_word() and words.may_name_a_thing(next.first.text)
}
