import ../../helpers { answers, last_answer }

test "a line that would drop a count breaks, and a total under it waits" {
  line = each(
    "2 movers, 4 hours at $35 an hour",
    "2 rooms, 3 nights at $79 a night",
    "two men 4 hours at $35 an hour",
    "2 movers, $35 an hour for 4 hours",
    "hotel: 2 rooms, 3 nights at $79",
  )
  expect answers("{line}\ntotal") == ["broken", "waiting"]
}

test last_answer {
  "2 movers x 4 hours at $35 an hour"        => "$280"
  "2 movers for 4 hours at $35 an hour"      => "$280"
  "2 movers: 4 hours at $120 an hour"        => "$480"
  "Motel 6, 3 nights at $79 a night"         => "$237"
  "$280 (2 movers, 4 hours at $35 an hour)"  => "$280"
  "2 trips a day, 30 miles at $1 a mile"     => "broken"
  "a dozen vans, 3 days at $40"              => "broken"
  "2 men, 26 ft van at $40 a day for 3 days" => "broken"
  "2 movers, 4 hours $280"                   => "$280"
  "4 hours at $35 an hour to move 20 boxes"  => "$140"
}

const names = "rate = $35 an hour\nfee = $35\nshift = 4 hours\ntip = 20%\nmovers: $1\n2 men: $1\n"

// Each of these is $140.
const products: List<Text> = [
  "4 hours at $35 an hour", "4 hours, $35 an hour", "$35 an hour for 4 hours", "4 hours at $35",
  "4 x $35", "$35 * 4", "4 boxes at $35", "4 payments of $35", "twice $70", "4 hours at rate",
  "rate * shift", "4 hours of rate", "fee * 4", "4 * ($30 + $5)", "$20 + 4 hours at $30 an hour",
  "50% off (8 hours at $35 an hour)", "8 hours at $35 an hour / 2",
]

test "a count before any product either multiplies it or breaks the line" {
  count = each(
    "2 movers",
    "two men",
    "2 men",
    "2 people",
    "2 Children",
    "2 workmen",
    "2 taxis",
    "2 big strong lads",
    "2 26-foot trucks",
    "(2 rooms)",
    "we need 2 vans",
  )
  for product in products {
    for link in [",", ";", " working,", " for", " x"] {
      line = "{count}{link} {product}"
      expect (line, last_answer(names + line)) != (line, "$140")
    }

    expect last_answer("{names}$0 + ({count}, {product})") == "broken"
  }
}

test "a product is left alone by a number with no plural, and by a count in a label or after it" {
  around = each(
    "Motel 6, IT",
    "Motel 6 in Dallas, IT",
    "Motel 6 costs IT",
    "2 bedroom flat, IT",
    "Flat 4, keys, IT",
    "March 3 cleaners, IT",
    "2 extra days, IT",
    "3 movers: IT",
    "IT to move 20 boxes",
    "IT + (2 pizzas $0)",
  )
  for product in products {
    line = around.replace("IT", product)
    expect (line, last_answer(names + line)) == (line, "$140")
  }
}

test "a count changes nothing where no price is multiplied" {
  rest = each(
    "$30",
    "$35 an hour",
    "$30 + $5",
    "$30 + 8%",
    "15% off $60",
    "20% tip on $45",
    "tip of $45",
    "half of $90",
    "$90 / 3",
    "$90 split 3 ways",
    "3 hours at 60 mph",
    "$100 at $4 a gallon",
    "€50 at 1.10 dollars per euro",
  )
  expect last_answer("{names}3 people, {rest}") == last_answer(names + rest)
}
