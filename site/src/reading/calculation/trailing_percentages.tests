import ../../helpers { expect_answers, last_answer }

test "a price isn't replaced by its tax, tip or discount" {
  expect_answers("""
    sofa $800 with tax at 8% => $864
    sofa $800 and tax at 8% => $864
    sofa $800 with a discount at 20% => $640
    sofa $800 less discount at 20% => $640
    3 nights at $90 a night with tax at 12% => $302.40
    dinner $80 with tip at 15-20% => $92–$96
    sofa £800 including VAT at 20% => £800
    sofa £800 incl. VAT at 20% => £800
    sofa $800, tax at 8% => broken
    """)
}

test "otherwise at takes a part of a price" {
  expect_answers("""
    tax on $800 at 8% => $64
    tax and duty on $800 at 8% => $64
    $1000 loan at 5% => $50
    $1000 loan, at 5% => $50
    savings: $1000 => $1,000
    bonds: $2000 => $2,000
    savings at 2% and bonds at 5% => $120
    $800 plus tax on bonds at 8% => $960
    """)
}

const prices: List<Text> = [
  "$800", "$800 sofa", "2 chairs at $400", "$700 + $100", "($700 + $100)", "$90 a night",
  "$90 a night for 3 nights", "$700-$900", "sofa", "subtotal", "$800 with 5% duty",
]

const nouns: List<Text> = [
  "tax", "state sales tax", "tip on top", "tax/duty", "discount", "student discount", "refund",
  "tax after discount", "VAT",
]

// VAT is a name too.
const names = "VAT: 5%\nsofa: $800\nsubtotal in dollars\n"

test "a percentage after its noun is read as it is before it" {
  link = each("with", "w/", "and", "plus", "less", "minus", "including", "incl.", ", with")
  price = prices[each(0..prices.size)]
  for noun in nouns {
    // A name with a word straight after it is only a word, which leaves VAT the one amount here.
    if price == "sofa" and link.starts_with("incl") and noun == "VAT" { continue }

    for (at, share) in [("at", "8%"), ("@", "10-20%"), ("at about", "8 percent")] {
      line = "{price} {link} {noun} {at} {share}"
      due = last_answer("{names}{price} {link} {share} {noun}")
      expect (line, last_answer(names + line)) == (line, due)
    }
  }
}

test "with only a comma before its noun, a percentage never gives a figure" {
  price = prices[each(0..prices.size)]
  for noun in nouns {
    line = "{price}, {noun} at 8%"
    expect (line, last_answer(names + line)) == (line, "broken")
  }
}

test "a tax or a discount that was named earlier doesn't replace the percentage" {
  names_above = "tax: $64\ndiscount: $50\nsofa $800"
  expect last_answer("{names_above} {each("with", "and", "plus")} tax at 8%") == "$864"
  expect last_answer("{names_above} {each("less", "minus the")} discount at 20%") == "$640"
}

test "the percentage can be a name, and its noun can have several parts" {
  expect_answers("""
    rate: 8% => 8%
    sofa: $800 => $800
    $800 with tax at rate => $864
    sofa with tax at rate => $864
    $800 including tax at rate => $800
    $800 with a discount at rate => broken
    $800 with tax at 8% and tip at 20% => $1,036.80
    £800 including delivery and VAT at 20% => £800
    $800 including delivery plus tax at 8% => $864
    $800 plus fees, tax at 8% => $864
    $800 with cushions, tax at 8% => broken
    $800, now at 20% off => $640
    """)
}
