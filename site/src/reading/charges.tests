import ../helpers { expect_answers, last_answer }

test "a price isn't replaced by its tax, tip or discount" {
  expect_answers("""
    sofa $800 with tax at 8% => $864
    sofa $800 and tax at 8% => $864
    sofa $800 with a discount at 20% => $640
    sofa $800 less discount at 20% => $640
    3 nights at $90 a night with tax at 12% => $302.40
    dinner $80 with tip at 15-20% => $92–$96
    sofa £800 including VAT at 20% => £800
    sofa £800 incl. VAT at 20% => £800
    sofa $800, tax at 8% => broken
    """)
}

test "otherwise at takes a part of a price" {
  expect_answers("""
    tax on $800 at 8% => $64
    tax and duty on $800 at 8% => $64
    $1000 loan at 5% => $50
    $1000 loan, at 5% => $50
    savings: $1000 => $1,000
    bonds: $2000 => $2,000
    savings at 2% and bonds at 5% => $120
    $800 plus tax on bonds at 8% => $960
    """)
}

const prices: List<Text> = [
  "$800", "$800 sofa", "2 chairs at $400", "$700 + $100", "($700 + $100)", "$90 a night",
  "$90 a night for 3 nights", "$700-$900", "sofa", "subtotal", "$800 with 5% duty",
]

const nouns: List<Text> = [
  "tax", "state sales tax", "tip on top", "tax/duty", "discount", "student discount", "refund",
  "tax after discount", "VAT",
]

// VAT is a name too.
const names = "VAT: 5%\nsofa: $800\nsubtotal in dollars\n"

test "a percentage after its noun is read as it is before it" {
  link = each("with", "w/", "and", "plus", "less", "minus", "including", "incl.", ", with")
  price = prices[each(0..prices.size)]
  for noun in nouns {
    for (at, share) in [("at", "8%"), ("@", "10-20%"), ("at about", "8 percent")] {
      line = "{price} {link} {noun} {at} {share}"
      due = last_answer("{names}{price} {link} {share} {noun}")
      expect (line, last_answer(names + line)) == (line, due)
    }
  }
}

test "with only a comma before its noun, a percentage never gives a figure" {
  price = prices[each(0..prices.size)]
  for noun in nouns {
    line = "{price}, {noun} at 8%"
    expect (line, last_answer(names + line)) == (line, "broken")
  }
}
