import ../../helpers { expect_answers, last_answer }

test "an amount that's only said to be off is negative" {
  expect_answers("""
    sofa $800 => $800
    $50 off => -$50
    lamp $200 => $200
    coupon: $20 off => -$20
    train $30 off peak => $30
    total => $960
    """)
  expect_answers("""
    sofa: $800 => $800
    coupon: $50 off => -$50
    sofa + coupon => $750
    sofa - coupon => broken
    less coupon => broken
    $50 off $800 => $750
    $800 - $50 off => $750
    less $50 off => -$50
    """)
}

test "however a sum of money is written, a closing off makes it count against a total" {
  money = each("$50", "50 dollars", "fifty bucks", "USD 50", "5000 cents", "$0.05k")
  line = each("_", "- _", "promo: _", "promo = _", "Day 2: _", "sofa _", "Ikea - _", "promo (_)")
  for off in ["off", "OFF!", "off.", "off // till May"] {
    if line.ends_with(")") and off.contains("//") { continue }
    text = line.replace("_", "{money} {off}")
    expect (text, last_answer("sofa: $800\n{text}\ntotal in dollars")) == (text, "$750")
  }
}

test "any other off leaves its line as it would be without that word" {
  line = each(
    "train $30 _ peak",
    "$30 _ (coupon)",
    "$30 to drop _",
    "2 pizzas $30 _",
    "sofa $800 ($30 _)",
    "3 days _",
    "10% _",
    "$200 a day _",
    "-$30 _",
  )
  expect last_answer(line.replace("_", "off")) == last_answer(line.replace("_", ""))
}

// IT comes to -$50.
const negatives: List<Text> = [
  "IT: $50 off",
  "IT = 50 dollars off",
  "a1: $50 off\nIT = a1",
  "a1: $30 off\na2: $20 off\nIT = a1 + a2",
]

test "what's already negative is never taken away, which would add it" {
  name = each("coupon", "promo", "deal total")
  for negative in negatives {
    start = "sofa: $800\n{negative}\n"
    for use in [
      "sofa - IT", "sofa less the IT", "less IT", "-IT", "IT off sofa", "sofa - ($5 + IT)",
      "sofa - 2 * IT", "less 2 * IT", "-2 x IT", "sofa - (IT rounded)", "(sofa minus IT) / 2",
    ] {
      expect (use, last_answer((start + use).replace("IT", name))) == (use, "broken")
    }

    for (use, due) in [
      ("sofa + IT", "$750"),
      ("IT - $5", "-$55"),
      ("net = sofa + IT\n$1000 - net", "$250"),
      ("less 10% of (sofa + IT)", "-$75"),
      ("IT: $50\nsofa - IT", "$750"),
    ] {
      expect (use, last_answer((start + use).replace("IT", name))) == (use, due)
    }
  }
}
