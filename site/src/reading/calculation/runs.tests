import ../../helpers { expect_answers, last_answer }

test "the dash between a description and its price is no minus" {
  expect_answers("""
    truck (U-Haul) - $120 => $120
    fuel - $80 => $80
    boxes, tape, etc. - $35 => $35
    movers? – $400-$600 => $400–$600
    March 3 - $40 => $40
    total => $675–$875
    """)
  expect_answers("""
    Acme Inc. - $120 => $120
    "Big Van" - $120 => $120
    truck (U-Haul) - 3 days at $40 a day => $120
    """)
}

test "a minus stays one if it touches its amount, or follows a colon, an amount, a name or a total" {
  expect_answers("""
    refund (lamp) -$50 => -$50
    refund (lamp)-$50 => -$50
    refund: - $50 => -$50
    lamp/rug returned: - $50 => -$50
    van $120 (U-Haul) - $20 => $100
    ($120 + $30) - $20 => $130
    2 lamps (returned) -$50 => broken
    """)
  expect last_answer("van: $120\n{each("van", "van (U-Haul)", "total", "total.")} - $20") == "$100"
}

const endings: List<Text> = [
  "(U-Haul)", "(big (very))", "()", "[big]", "Inc.", "etc.,", "maybe?", "now!", "...", "“Big”",
  "'Big'", "Joes'", "🚚", "March 3", "3 March", "March 3rd", "March 3, 2027", "3 March 2027",
  "Jan 3-5", "(Jan 3-5)", "March 3.", "1/8/2027", "9 am", "to drop off", "moving on", "in dollars",
]

test "however a description ends, the dash after it is read as it is after a plain word" {
  ending = endings[each(0..endings.size)]
  dash = each(" - ", " – ", "- ")
  for start in ["truck", "- truck", "Day 2: truck", "due = truck", "2 trucks"] {
    // The last three go with a count, and are then no description.
    if start == "2 trucks" and endings[endings.size - 3..].has(ending) { continue }

    for price in ["$120", "$400-$600", "$40 each", "($100 + $20)", "$20 off", "hire"] {
      note = "hire: $90\n{start} {ending}{dash}{price}"
      due = last_answer("hire: $90\n{start} today{dash}{price}")
      expect (note, last_answer(note)) == (note, due)
    }
  }
}

// A line with hundreds of brackets is refused as too long.
type Picks = List<u8> where it.size <= 40

test "a cost is added to the total, whatever its description is made of" (picks: Picks) {
  description = picks.map(pick => "van {endings[pick % endings.size]}").join(" ")
  note = "fuel $80\ntruck {description} - $120\ntotal"
  expect (note, last_answer(note)) == (note, "$200")
}
