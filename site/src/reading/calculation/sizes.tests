import ../../helpers { expect_answers, last_answer }

test "a size is ignored before a price for another kind of unit" {
  expect_answers("""
    26 ft truck at $40 a day for 3 days => $120
    100 sq ft storage unit at $89 a month for 2 months => $178
    3.5 tonne van at £60 a day for 2 days => £120
    100 sq ft at $2 per sq ft per month for 2 months => $400
    2 movers at $35 an hour for 4 hours => $280
    Motel 6 at $79 a night => $474/night
    2 bedroom flat at $900 a month => $1,800/month
    10x10 unit at $89 a month => $8,900/month
    5x8 trailer at $20 a day => $800/day
    10x10 unit: $89 a month => $89/month
    """)
}

test "a length or an area that could be a size or a quantity breaks its line" {
  expect_answers("""
    55 inch TV at $400 => broken
    55 inch TV at $400 each => broken
    55 inch TV $400 => $400
    30 ft rope at $2 a foot => $60
    30 ft of rope at $2 => $60
    420 miles at $0.65 => $273
    3 days at $40 => $120
    12 gallons gas at $3.80 => $45.60
    """)
}

test "a weight or a volume that could be a size breaks a line whose price is for each" {
  expect_answers("""
    750 ml wine at $12 a bottle => broken
    25 lb packing paper at $30 a box => broken
    27 gallon totes at $12 each => broken
    750 ml wine $12 => $12
    5 lb nails at $3 a lb => $15
    500 kWh at $0.30 a unit => $150
    750 ml wine at $12 => $9,000
    """)
}

// Two of these are of one kind just when they measure the same thing.
table Sample  | text: Str | measures: Str {
  foot        | "ft"      | "length"
  mile        | "mile"    | "length"
  square_foot | "sq ft"   | "area"
  acre        | "acre"    | "area"
  cubic_meter | "m³"      | "volume"
  gallon      | "gallon"  | "volume"
  tonne       | "tonne"   | "weight"
  day         | "day"     | "time"
  gigabyte    | "GB"      | "data"
  energy      | "kWh"     | "energy"
}

test "a line costs the same with a size of another kind as without it" {
  (size, per) = (Sample.all[each(0..Sample.all.size)], Sample.all[each(0..Sample.all.size)])
  if size.measures == per.measures { return }

  (big, price, extent) = ("26 {size.text}", "$40 per {per.text}", "3 {per.text}")
  expect_answers("""
    {big} van {each("at", "@", "for", "x", "*")} {price} for {extent} => $120
    {big} at {price} for {extent} => $120
    {extent} x {big} van at {price} => $120
    {big} van x {extent} x {price} => $120
    {price} x {big} x {extent} => broken
    2 vans, {big}, at {price} for {extent} => $240
    $5 and {big} van at {price} for {extent} => $125
    10% off ({big} van at {price} for {extent}) => $108
    """)

  names = "size = {big}\nrate = {price}\ndouble = 2 * rate\n"
  for line in ["{big} van at rate", "size at {price}", "size at rate", "{big} at double / 2"] {
    expect last_answer("{names}{line} for {extent}") == "$120"
  }
}

test "a price with no unit breaks the line just when what could be a size has a noun" {
  size = Sample.all[each(0..Sample.all.size)]
  per = each("", " each", " apiece", " a bottle", " per box")
  (start, price) = ("price = $2\n30 {size.text}", each("$2", "2 dollars", "price") + per)
  may_be_size =
    size.measures is "length" | "area" or (per != "" and size.measures is "weight" | "volume")
  expect last_answer("{start} thing at {price}") == if may_be_size { "broken" } else { "$60" }
  expect last_answer("{start} of stuff at {price}") == "$60"
  expect last_answer("{start} at {price}") == "$60"
}

test "sizes and counts in other arrangements" {
  expect_answers("""
    10 ft x 10 ft unit at $89 a month for 2 months => $178
    unit (10 ft by 10 ft) at $89 a month => $89/month
    2 months of 100 sq ft storage at $89 a month => $178
    3 nights in a 30 sq m room at $100 a night => $300
    Unit 12, 100 sq ft at $89 a month => $89/month
    two 26 ft trucks at $40 a day for 3 days => $240
    one 26 ft truck at $40 a day for 3 days => $120
    2 x 26 ft trucks at $40 a day for 3 days => $240
    10 x 10 ft unit at $89 a month => broken
    less 26 ft truck at $40 a day for 3 days => -$120
    26 ft / 2 at $40 a day => broken
    26 ft / 2 * $40 a day => broken
    26 ft * (2 at $40 a day) => $80/day
    """)
}

test "an amount that becomes the price's unit isn't a size" {
  expect_answers("""
    12 ft by 10 ft rug at $2 per sq ft => $240
    (12 ft + 14 ft) * 8 ft at $2 per sq ft => $416
    12 ft * $2 per sq ft * 10 ft => $240
    420 miles * $3.80 a gallon / 10 mpg => $159.60
    420 mile trip at 10 mpg at $3.80 => $159.60
    180 miles at 60 mph at $35 an hour => $105
    420 miles from Boston at $0.65 => $273
    """)
}

test "a size isn't taken for a count because of how its unit is spelled" {
  expect last_answer("55{each("in", " in.", " inches")} TV at $400") == "broken"
  expect last_answer("100 {each("sq. ft.", "sq-ft", "square-foot")} unit at $89 a month")
    == "$89/month"
}

test "a power can come between a change and a price" {
  expect last_answer("side = 2.6\nside rounded ^ 2 * $3") == "$27"
  expect last_answer("300 cm in m ^ 2 at $3 per m²") == "$27"
}
