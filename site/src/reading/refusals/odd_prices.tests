import ../../helpers { expect_answers, last_answer }

test "a cost isn't lost for what's written around it" {
  expect_answers("""
    gas + tolls = $80 => $80
    box #1 = $5 => $5
    truck: 3 days = $120 => $120
    https://example.com/trucks/26 $40 => $40
    total => $245
    dinner $50pp => broken
    $10:30 => broken
    total => waiting
    """)
}

const descriptions: List<Text> = [
  "truck",
  "gas + tolls",
  "gas/tolls",
  "kids' beds",
  "“big” box",
  "deposit?",
  "box #1",
  "tip 15%",
  "deposit (50%)",
  "W-2 copies",
  "- [ ] boxes",
  "🚚",
  "🚚 truck",
  "truck: 3 days",
  "note: rent",
  "see https://example.com/a-total/26?size=3&by=4",
  "HTTP://example.com",
  "www.example.com/3/4",
  "sofa (https://example.com/2)",
]

test "a total counts a price, however it's described" {
  joint = each(" ", ": ", " = ", " -> ")
  for description in descriptions {
    line = "{description}{joint}$80"
    expect (line, last_answer("$1\n{line} // or $9\ntotal")) == (line, "$81")
  }
}

test "a total waits for a price that runs into a word" {
  price = each("$", "€", "£") + each("50", "1.20", "1,200")
  for ending in ["pp", "ea", "ish", "B", "pm", "-paid", "-a-day"] {
    line = each("_", "van _ for 3 days", "van = _").replace("_", "{price}{ending}")
    expect (line, last_answer("{line}\ntotal")) == (line, "waiting")
  }
}

test "a person's own answer is still ignored" {
  expect_answers("""
    van: $40 => $40
    3 x $40 = $99 => $120
    van * 2 = $99 => $80
    €50 = $55 => €50
    = $99
    $900 -> $800 => broken
    """)
}

test "the words after a price don't multiply it" {
  expect_answers("""
    $5 M&Ms => broken
    $15 K cups => broken
    eggs $4 dozen => broken
    $5, M&Ms => $5
    """)
}

test "no letter that begins the next words changes a price" {
  // "A" is left out, since "$5 a cup" is a rate.
  for letter in "bcdefghijklmnopqrstuvwxyz".chars {
    for thing in ["{letter} cups", "{letter}&Ms", "{letter} & S", "{letter}-cups"] {
      answer = last_answer("$5 {thing}")
      if answer != "broken" { expect (thing, answer) == (thing, "$5") }
    }
  }
}

test "thousands and millions are still read" {
  price = each("$2m", "$2M", "$2 M", "$2 million", "$2000k", "$2000 K", "$2000 thousand")
  expect last_answer(each("house _", "_ for the house", "_ + $0", "(_)").replace("_", price))
    == "$2,000,000"
  expect last_answer(each("$2M house", "$2 million house")) == "$2,000,000"
}
