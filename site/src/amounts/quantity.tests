import ./unit { Unit }

fn amount(count: Str, unit: Unit) -> Quantity {
  Quantity(Range(Number.parse(count) else panic("not a number")), Measure(unit))
}

fn rate(count: Int, above: Unit, below: Unit) -> Quantity {
  Quantity(Range(Number(count)), Measure(above).per(Measure(below)))
}

fn plain(count: Int) -> Quantity { Quantity { size: Range(Number(count)) } }

expect amount("1", :kilometer).plus(amount("250", :meter)) == amount("1.25", :kilometer)
expect amount("5", :mile).plus(amount("3", :hour)) fails :cant_add(_, _)
expect amount("5", :dollar).plus(plain(3)) fails :cant_add(_, _)

expect amount("50", :dollar).increased_by(amount("8", :percent)) == amount("54", :dollar)
expect amount("50", :percent).increased_by(amount("8", :percent)) == amount("58", :percent)
expect amount("8", :percent).times(amount("50", :dollar)) == amount("4", :dollar)

expect plain(12).at(rate(3, :dollar, :item)) == amount("36", :dollar)
expect amount("36", :dollar).at(rate(3, :dollar, :item)) == plain(12)
expect amount("3", :hour).at(rate(60, :mile, :hour)) == amount("180", :mile)
expect amount("180", :mile).at(rate(60, :mile, :hour)) == amount("3", :hour)
expect rate(40, :dollar, :day).lasting(amount("2", :week)) == amount("560", :dollar)
expect rate(40, :dollar, :day).lasting(amount("2", :mile)) fails :not_a_rate(_, _)

expect plain(1).over(plain(0)) fails :divided_by_zero
expect plain(9).raised_to(plain(387_420_489)) fails :too_large
expect plain(9).raised_to(amount("2", :day)) fails :odd_power

expect amount("1", :mile).converted_to(Measure(:foot)) == amount("5280", :foot)
expect amount("1", :mile).converted_to(Measure(:hour)) fails :cant_convert(_, _)
expect amount("100", :celsius).converted_to(Measure(:fahrenheit)) == amount("212", :fahrenheit)
expect amount("50", :fahrenheit).converted_to(Measure(:celsius)) == amount("10", :celsius)
expect amount("2.1", :gallon).rounded(:ceiling) == amount("3", :gallon)

fn between(low: Int, high: Int, measure: Measure = Measure {}) -> Quantity {
  Quantity(Range.between(Number(low), Number(high)), measure)
}

test "the most fuel comes from the least mileage, which mustn't be zero" {
  (distance, mpg) = (amount("420", :mile), Measure(:mile).per(Measure(:gallon)))
  expect distance.at(between(6, 10, measure: mpg)) == between(42, 70, measure: Measure(:gallon))
  expect distance.at(between(-1, 10, measure: mpg)) fails :may_divide_by_zero
}

expect plain(2).raised_to(between(2, 3)) fails :range_as_power
expect between(-1, 1).raised_to(plain(-2)) fails :may_divide_by_zero

expect between(50, 68, measure: Measure(:fahrenheit)).converted_to(Measure(:celsius))
  == between(10, 20, measure: Measure(:celsius))

test "converting there and back loses nothing" (count: i32, from: Unit, to: Unit) {
  start = amount("{count}", from)
  there = start.converted_to(Measure(to)) catch _ {
    expect from.kind != to.kind
    return
  }

  expect there.converted_to(Measure(from)) == start
}
