import ../../helpers { expect_answers, last_answer }

test "a discount isn't added to its price" {
  expect_answers("""
    sofa $800 with a 20% discount => $640
    sofa $800 at a 20% discount => $640
    sofa $800 and $50 off => broken
    sofa: $800 => $800
    coupon: $50 => $50
    sofa with coupon => broken
    """)
}

// Each takes $80 off $800, and the last three are names.
const reductions: List<Text> = [
  "10% off", "a 10% discount", "10% student discount", "a discount of 10%", "a 10% coupon",
  "a 10% refund", "$80 off", "an $80 voucher", "$80 mail-in rebate", "coupon $80",
  "$80 store coupon", "store coupon", "the rebate", "discount",
]

test "however words join a discount to a price, it's taken off, asked about or passed over" {
  names = "sofa: $800\nstore coupon: $80\nrebate: 80 dollars\ndiscount: 10%"
  price = each("$800", "sofa", "2 chairs at $400", "$700 + $100")
  link = each("with", "and", "plus", ", with", "less")

  for reduction in reductions {
    // Where nothing joins a name to a sum of money, only the money is read.
    alone = if reduction == "$80 off" { "-$80" } else { "$80" }
    unjoined = if price == "sofa" { alone } else { "$800" }
    answer = last_answer("{names}\nto pay = {price} {link} {reduction}")
    expect (reduction, answer is "$720" | "broken" or answer == unjoined) == (reduction, true)
  }
}

test "a percentage that's called a discount is taken off, as one that's off is" {
  link = each("with", "with a", "and", "plus", "+", "at", "less")
  word = each("off", "discount", "student discount", "coupon")
  expect last_answer("$800 {link} 10% {word} + $5") == "$725"
}

test "other things are still added, and so are discounts to each other" {
  expect_answers("""
    $800 with 10% tax => $880
    $800 and $80 off-street parking => $880
    $800 plus $80 off $100 => $820
    $800 + $80 gift voucher => $880
    10% + 5% student discount => 15%
    coupon: $50 => $50
    voucher: $30 => $30
    discounts = coupon and voucher => $80
    ask about the coupon and voucher
    """)
}

test "a tax is still added if a discount is only mentioned beside it" {
  aside = each("after", "before", "without", "on", "no", "post") + each(" ", " store ") + "discount"
  tax = each("10% _", "10% tax _", "tax _ 10%", "$80 _").replace("_", aside)
  expect last_answer("$800 plus {tax}") == "$880"
}
