import ../../helpers { expect_answers, last_answer }

test "a line that would drop its nights breaks" {
  expect_answers("""
    3 nights for 2 people at $90 a night => broken
    4 hours, 2 movers at $35 an hour => broken
    2 people for 3 nights at $90 a night => $540
    hotel for 2 people at $90 a night => $180/night
    3 days for a 26 ft truck at $40 a day => $120
    """)
}

// Each is a rate for a U. The names are given below.
const rates: List<Text> = [
  "2 people at $90 per U",
  "2 people, $90 each per U",
  "2 x $90/U",
  "$90 per U x 2",
  "$90 per U for 2 people",
  "$90 per U at 2",
  "2 people at rate",
  "party * rate",
  "2 people at ($80 + $10) x 1 per U",
  "2 people at $90 per U + 10%",
  "2 vans x 100 kWh per U at 10 kWh per gallon at $9 a gallon",
]

test "an amount of what a multiplied price is for is used, or else its line breaks" {
  (per, extent) = each(
    ("night", "3 nights"),
    ("day", "two weeks"),
    ("hour", "1h30min"),
    ("mile", "5 km"),
    ("kg", "3 lb"),
    ("sq ft", "2 acres"),
  )
  names = "rate = $90 per {per}\nparty = 2\nstay = {extent}\n"
  for rate in rates.map(rate => rate.replace("U", per)) {
    alone = last_answer(names + rate)
    expect (rate, alone.contains("/")) == (rate, true)

    for around in [
      "IT for _", "IT, _", "(IT) _", "for IT we need _", "_, IT", "_ (IT)", "stay, _",
    ] {
      line = around.replace("IT", extent).replace("_", rate)
      expect (line, last_answer(names + line)) != (line, alone)
    }
  }
}

test last_answer {
  "3 nights x 2 people at $90 a night"          => "$540"
  "2 people: 3 nights at $90 a night"           => "$270"
  "3 nights: 2 people at $90 a night"           => "$180/night"
  "5 miles away, 2 people at $90 a night"       => "$180/night"
  "Motel 6, 2 people at $90 each a night"       => "$180/night"
  "2 hours away, 2 x 3 nights at $90 a night"   => "$540"
  "3 nights for 2, 10% off $90 a night"         => "$81/night"
  "$540 (3 nights for 2 people at $90 a night)" => "$540"
  "3 hours, 2 cars x 60 mph"                    => "120 mi/hour"
}

test "a line waits for a broken name that it could be dropping" {
  expect last_answer("stay = 3 nights +\nstay for 2 people at $90 a night") == "waiting"
  expect last_answer("hotel = $5 +\nhotel, 3 nights at $90 a night") == "$270"
}
