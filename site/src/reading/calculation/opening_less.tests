import ../../helpers { expect_answers, last_answer }

test "a line that begins with less or minus is a deduction" {
  expect_answers("""
    sofa $800 => $800
    less the $200 deposit => -$200
    minus a $50 coupon => -$50
    Less trade-in: $100 => -$100
    total => $450
    """)
  expect_answers("""
    coupon: $50 => $50
    sofa $800 => $800
    {each("less the coupon", "less coupon")} => -$50
    total => $750
    """)
  expect_answers("""
    less deposit $200 => -$200
    less the 2 lamps at $25 => -$50
    less the $20-$50 rebate => -$50 to -$20
    less deposit -$200 => -$200
    less coupon $50 off => -$50
    """)
}

test "“less than” and “less expensive” are only words" {
  expect_answers("""
    less than $50 => $50
    less expensive van $90 => $90
    Less expensive van: $90 => $90
    less-than-truckload $400 => $400
    """)
}

// Each comes to $50, or to -$50 already.
const fifties: List<Text> = [
  "$50", "50 dollars back", "2 lamps at $25", "2 lamps $50", "2 x $25", "($30 + $20)", "$200 / 4",
  "a week at $50 a week", "6.25% of subtotal", "6.25% of $800", "$49.60 rounded", "-$50", "$50 off",
  "(-$50)", "2 x -$25",
]

const openings: List<Text> = [
  "_ ",
  "_ the ",
  "_ our old trade-in ",
  "_: ",
  "_ trade-in: ",
  "_ trade-in = ",
  "_ trade-in - ",
  "_ (see receipt), about ",
  "_ deposit of March 3: the ",
  "- _ the ",
  "2. _ a/b: ",
  "_ gas + tolls = ",
]

test "whatever comes before its amount, a deduction comes off the total once" {
  opening = openings[each(0..openings.size)].replace("_", each("less", "Minus"))
  for amount in fifties {
    // The second line's label is no name for later ones to trip over.
    for above in ["sofa $800", "sofa $900\nLess: $60\nMinus the: $40"] {
      note = "{above}\nsubtotal\n{opening}{amount}"
      expect (note, last_answer(note), last_answer("{note}\ntotal")) == (note, "-$50", "$750")
    }
  }
}

// Each gives IT, and with the bill's other $800 leaves $750 to pay once IT is deducted.
const credits: List<Text> = [
  "$800\nIT: $50",
  "$800\nIT: -$50",
  "$800\nIT = $10 - $60",
  "$800\nIT: less $50",
]

test "whatever comes round its name, a discount is deducted once, even if it's negative already" {
  line = each(
    "less IT",
    "less the IT",
    "minus store IT",
    "less the IT from Ikea",
    "Less: IT",
    "Less savings: the IT",
  )
  for credit in credits {
    note = "{credit}\n{line}".replace("IT", "coupon")
    expect (note, last_answer(note), last_answer("{note}\ntotal")) == (note, "-$50", "$750")
  }
}

test "a deduction takes away all of its calculation, unless its word is the first amount's minus" {
  expect_answers("""
    Less deposits: $100 + $50 => -$150
    less the $100 deposit and $50 fee => -$150
    less $100 + $50 => -$50
    minus 5 + 8 => 3
    minus 5°C in F => 23°F
    minus about 5°C in F => 23°F
    """)
}

test "after the word, a sum in brackets is deducted whole, and so is a quotient" {
  expect_answers("""
    less ($100 + $50) => -$150
    less -$100 * 2 => -$200
    less (-$100) * 2 => -$200
    less $100 split 2 + 3 => -$20
    less $100 + $50 split 2 => -$25
    minus (5°C in F) => -41°F
    """)
}

test "a deduction of a range that crosses zero has whatever the real figure would give" {
  expect last_answer("less rebate -$5 to $20") == "-$20 to $0"
  expect last_answer("less rebate -$20 to $5") == "-$20 to $0"
}

test "a deduction finds a name among words only if it has just one, and no amount" {
  expect_answers("""
    sofa: $800 => $800
    coupon: $50 => $50
    less the sofa deposit $200 => -$200
    less the sofa coupon => broken
    less stuff to move
    Less trade-in: $100 => -$100
    less trade-in => -$100
    """)
}

test "a deduction that's called a total isn't counted on top of the deductions above it" {
  typed = each("Less total: $30", "less the total $30", "less total $30")
  expect last_answer("$800\nsubtotal\nless $10\nless the $20 rebate\n{typed}\ntotal") == "$770"
}

test "a section of deductions is still deducted where a later one names its total" {
  note = "# Credits\nless deposit $200\ntotal\n# Bill\nsofa $800\nLess: Credits total"
  expect last_answer(note) == "-$200"
  expect last_answer("{note}\ngrand total") == "$600"
}

expect last_answer("less box #1 = $50") == "-$50"
