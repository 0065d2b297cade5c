import ../helpers { expect_answers, last_answer }

test "a discount isn't added to its price" {
  expect_answers("""
    sofa $800 with a 20% discount => $640
    sofa $800 at a 20% discount => $640
    sofa $800 and $50 off => broken
    sofa: $800 => $800
    coupon: $50 => $50
    sofa with coupon => broken
    """)
}

// Each takes $80 off $800, and the last three are names.
const reductions: List<Text> = [
  "10% off", "a 10% discount", "10% student discount", "a discount of 10%", "a 10% coupon",
  "a 10% refund", "$80 off", "an $80 voucher", "$80 mail-in rebate", "coupon $80",
  "$80 store coupon", "store coupon", "the rebate", "discount",
]

test "however words join a discount to a price, it's taken off, asked about or passed over" {
  names = "sofa: $800\nstore coupon: $80\nrebate: 80 dollars\ndiscount: 10%"
  price = each("$800", "sofa", "2 chairs at $400", "$700 + $100")
  link = each("with", "and", "plus", ", with", "less")

  for reduction in reductions {
    // Where nothing joins a name to a sum of money, only the money is read.
    alone = if reduction == "$80 off" { "-$80" } else { "$80" }
    unjoined = if price == "sofa" { alone } else { "$800" }
    answer = last_answer("{names}\nto pay = {price} {link} {reduction}")
    expect (reduction, answer is "$720" | "broken" or answer == unjoined) == (reduction, true)
  }
}

test "a percentage that's called a discount is taken off, as one that's off is" {
  link = each("with", "with a", "and", "plus", "+", "at", "less")
  word = each("off", "discount", "student discount", "coupon")
  expect last_answer("$800 {link} 10% {word} + $5") == "$725"
}

test "other things are still added, and so are discounts to each other" {
  expect_answers("""
    $800 with 10% tax => $880
    $800 and $80 off-street parking => $880
    $800 plus $80 off $100 => $820
    $800 + $80 gift voucher => $880
    10% + 5% student discount => 15%
    coupon: $50 => $50
    voucher: $30 => $30
    discounts = coupon and voucher => $80
    ask about the coupon and voucher
    """)
}

test "a tax is still added if a discount is only mentioned beside it" {
  aside = each("after", "before", "without", "on", "no", "post") + each(" ", " store ") + "discount"
  tax = each("10% _", "10% tax _", "tax _ 10%", "$80 _").replace("_", aside)
  expect last_answer("$800 plus {tax}") == "$880"
}

test "an amount that's only said to be off is negative" {
  expect_answers("""
    sofa $800 => $800
    $50 off => -$50
    lamp $200 => $200
    coupon: $20 off => -$20
    train $30 off peak => $30
    total => $960
    """)
  expect_answers("""
    sofa: $800 => $800
    coupon: $50 off => -$50
    sofa + coupon => $750
    sofa - coupon => broken
    less coupon => broken
    $50 off $800 => $750
    $800 - $50 off => $750
    less $50 off => -$50
    """)
}

test "however a sum of money is written, a closing off makes it count against a total" {
  money = each("$50", "50 dollars", "fifty bucks", "USD 50", "5000 cents", "$0.05k")
  line = each("_", "- _", "promo: _", "promo = _", "Day 2: _", "sofa _", "Ikea - _", "promo (_)")
  for off in ["off", "OFF!", "off.", "off // till May"] {
    if line.ends_with(")") and off.contains("//") { continue }
    text = line.replace("_", "{money} {off}")
    expect (text, last_answer("sofa: $800\n{text}\ntotal in dollars")) == (text, "$750")
  }
}

test "any other off leaves its line as it would be without that word" {
  line = each(
    "train $30 _ peak",
    "$30 _ (coupon)",
    "$30 to drop _",
    "2 pizzas $30 _",
    "sofa $800 ($30 _)",
    "3 days _",
    "10% _",
    "$200 a day _",
    "-$30 _",
  )
  expect last_answer(line.replace("_", "off")) == last_answer(line.replace("_", ""))
}

// IT comes to -$50.
const negatives: List<Text> = [
  "IT: $50 off",
  "IT = 50 dollars off",
  "a1: $50 off\nIT = a1",
  "a1: $30 off\na2: $20 off\nIT = a1 + a2",
]

test "what's already negative is never taken away, which would add it" {
  name = each("coupon", "promo", "deal total")
  for negative in negatives {
    start = "sofa: $800\n{negative}\n"
    for use in [
      "sofa - IT", "sofa less the IT", "less IT", "-IT", "IT off sofa", "sofa - ($5 + IT)",
      "sofa - 2 * IT", "less 2 * IT", "-2 x IT", "sofa - (IT rounded)", "(sofa minus IT) / 2",
    ] {
      expect (use, last_answer((start + use).replace("IT", name))) == (use, "broken")
    }

    for (use, due) in [
      ("sofa + IT", "$750"),
      ("IT - $5", "-$55"),
      ("net = sofa + IT\n$1000 - net", "$250"),
      ("less 10% of (sofa + IT)", "-$75"),
      ("IT: $50\nsofa - IT", "$750"),
    ] {
      expect (use, last_answer((start + use).replace("IT", name))) == (use, due)
    }
  }
}
