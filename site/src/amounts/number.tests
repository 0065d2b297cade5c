fn exactly(text: Str) -> Number { Number.parse(text) else panic("not a number") }

expect exactly("0.1").plus(exactly("0.2")) == exactly("0.3")
expect exactly("1.10") == exactly("1.1")
expect exactly(".5").times(Number(4)) == Number(2)
expect exactly("9007199254740993.01").plus(exactly("0.99")) == exactly("9007199254740994")
expect Number(1).over(Number(3))?.times(Number(3)) == Number(1)
expect Number(1).over(Number(-4)) == exactly("-0.25")
expect Number(1).over(Number(0)) is none
expect Number(2).power(-2) == exactly("0.25")
expect Number(0).power(-1) is none
expect Number.parse("") is none and Number.parse("1.2.3") is none
expect exactly("2.5").to_int() is none and exactly("2.0").to_int() == 2
expect exactly("1.005").digits(2).to_int() == 101
expect exactly("-0.99").is_fraction() and not Number(1).is_fraction()

fn from_cents(cents: Int) -> Number { exactly("{cents / 100}.{(cents % 100).zero_pad(2)}") }

test "written prices add up as their cents do" (prices: List<u32>) {
  var sum = Number(0)
  for cents in prices { sum = sum.plus(from_cents(cents)) }
  expect sum == from_cents(prices.sum(cents => Int(cents)))
}
