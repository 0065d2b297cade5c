fn rate(above: Unit, below: Unit) -> Measure { Measure(above).per(Measure(below)) }

expect Unit.spelled("miles") == :mile and Unit.spelled("has") is none

test "no two units share a spelling" {
  for unit in Unit.all {
    for spelling in unit.spellings.words() { expect Unit.spelled(spelling) == unit }
  }
}

test "measures belong together only if they measure the same thing" {
  expect rate(:mile, :hour).belongs_with(rate(:meter, :second))
  expect Measure(:acre).belongs_with(Measure(:foot, power: 2))
  expect not Measure(:mile).belongs_with(Measure(:hour))
  expect not Measure(:dollar).belongs_with(Measure(:euro))
  expect not Measure(:dollar).belongs_with(rate(:dollar, :day))
  expect not rate(:hour, :day).belongs_with(Measure {})
  expect not rate(:gallon, :mile).belongs_with(Measure(:acre))
}

test "units cancel in a product" {
  expect rate(:dollar, :day).times(Measure(:week)) == Measure(:dollar)
  expect rate(:hour, :day).times(Measure(:week)) == Measure(:hour)
  expect Measure(:day).times(rate(:hour, :day)) == Measure(:hour)
  expect rate(:dollar, :hour).times(rate(:hour, :day)) == rate(:dollar, :day)
  expect rate(:hour, :day).times(rate(:day, :week)) == rate(:hour, :week)
  expect Measure(:foot).times(Measure(:meter)) == Measure(:foot, power: 2)
  expect Measure(:acre).times(Measure(:foot, power: -2)).is_plain()
}

expect rate(:dollar, :day).is_per(Measure(:week))
expect rate(:dollar, :item).is_per(Measure {})
expect not rate(:dollar, :day).is_per(Measure {})
expect rate(:kilometer, :hour).size().times(Number(18)) == Number(5)
