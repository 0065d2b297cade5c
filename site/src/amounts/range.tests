fn range(one: Int, other: Int) -> Range { Range.between(Number(one), Number(other)) }

expect range(4, 3) == range(3, 4) and range(3, 3).is_single()
expect range(10, 10).plus(range(4, 6).negated()) == range(4, 6)
expect range(-2, 3).times(range(-5, 4)) == range(-15, 12)
expect range(420, 420).over(range(6, 10)) == range(42, 70)
expect range(1, 2).over(each(range(0, 2), range(-2, 0), range(-1, 1))) is none
expect range(-2, 3).power(2) == range(0, 9)
expect range(-2, 3).power(-1) is none

type Small = Int where -4 <= it <= 4

// Every half from the low end to the high one.
fn figures_in(whole: Range) -> List<Number> {
  List
    .filled_by(17, at => Number(at - 8).halved())
    .filter(figure => not figure.is_below(whole.low) and not whole.high().is_below(figure))
}

// The least and the most of some outcomes, or none if any is missing.
fn span_of(outcomes: [Number?]) -> Range? {
  var low = try outcomes[0], high = try outcomes[0]
  for outcome in outcomes {
    figure = try outcome
    if figure.is_below(low) { low = figure }
    if high.is_below(figure) { high = figure }
  }

  Range.between(low, high)
}

test "a step gives the least and the most of all the figures in its two sides" (
  first: (Small, Small),
  second: (Small, Small),
) {
  (a, b) = (range(first.0, first.1), range(second.0, second.1))
  pairs = figures_in(a).flat_map(x => figures_in(b).map(y => (x, y)))
  expect a.plus(b) == span_of(pairs.map(((x, y)) => some(x.plus(y))))
  expect a.times(b) == span_of(pairs.map(((x, y)) => some(x.times(y))))
  expect a.increased_by(b) == span_of(pairs.map(((x, y)) => some(x.plus(x.times(y)))))
  expect a.over(b) == span_of(pairs.map(((x, y)) => x.over(y)))
  expect a.power(second.0) == span_of(figures_in(a).map(x => x.power(second.0)))
}
