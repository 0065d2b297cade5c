// Notes with ranges in them.
import random { Rng }
import ../amounts/number { Number }
import ../amounts/range { Range }
import ../helpers { answers, expect_answers, last_answer, quoted_move }
import ./explaining { trouble_with }
import ./sheet { calculate }

test "the low and the high are carried to the total, and a broken line holds up only what it feeds" {
  start: List<Text> = [
    "", "$120–$160", "$147–$210", "$267–$370", "", "$270–$360", "$27–$54", "$40–$60",
  ]
  expect answers(quoted_move)
    == start + ["$12", "$349–$486", "$616–$856", "$308–$428", "-$56 to $184"]
  expect answers(quoted_move.replace("tape $12", "tape $12 +"))
    == start + ["broken", "waiting", "waiting", "waiting", "waiting"]
}

fn bill(subtotal: Str) -> Text {
  "sofa $700-$900\nlamp $100\n{subtotal}\nsubtotal + 8%\n$20-$50 off\ntotal"
}

test "a range can be built on as a subtotal, whether or not it's typed" {
  expect answers(bill(each("subtotal", "subtotal: $800-$1000", "subtotal between $800 and $1000")))
    == ["$700–$900", "$100", "$800–$1,000", "$864–$1,080", "-$50 to -$20", "$814–$1,060"]
}

test "a typed total matches only if both of its ends do" {
  (typed, shown) = each(
    ("$800", "$800"),
    ("$1000", "$1,000"),
    ("$800-$999", "$800–$999"),
    ("$799-$1000", "$799–$1,000"),
  )
  expect trouble_with(calculate(bill("subtotal: {typed}"))[5])?.detail
    == "Line 4 builds on line 3, which says {shown}, but its lines come to $800–$1,000."
}

test "a typed total repeats a section, or shares out its lines, only if both ends agree" {
  summary = "# Truck\n$200-$300\n# Summary\nTruck total: _\ngrand total"
  expect last_answer(summary.replace("_", "$200-$300")) == "$200–$300"
  expect last_answer(summary.replace("_", "$200")) == "$400–$500"
  expect last_answer(summary.replace("_", "$250-$300")) == "$450–$600"

  row = "$200-$300\n$40-$50\ntruck total: $200-$300\npacking total: _\ntotal"
  expect last_answer(row.replace("_", "$40-$50")) == "$240–$350"
  expect last_answer(row.replace("_", "$40")) == "$280–$390"
}

test "a percentage is taken off in one step" {
  for (line, due) in [
    ("movers - 10%", "$360–$540"),
    ("movers - 10-20%", "$320–$540"),
    ("0 * movers", "$0"),
    ("$1000 - movers", "$400–$600"),
    ("movers - movers", "-$200 to $200"),
  ] {
    expect last_answer("movers: $400-$600\n{line}") == due
  }
}

test "a range that comes into a line twice leaves it wider" {
  expect_answers("""
    movers: $400-$600 => $400–$600
    discount: 10% of movers => $40–$60
    movers - discount => $340–$560
    total => $340–$560
    """)
}

test "a range is a part of a subtotal only if all of it is" {
  expect last_answer("$100\nsubtotal\n10-20% of subtotal\ntotal") == "$110–$120"
  expect last_answer("$100\nsubtotal\n90-110% of subtotal\ntotal") == "$100"
}

// Each of <, [ and { stands for one amount: a price, a number and a percentage.
const jottings: List<Text> = [
  "# Next", "subtotal", "total", "grand total", "<", "a: <", "b = < + \{", "a - \{", "\{ off b",
  "< - a", "a + b", "a - b", "a * [", "b / [", "(a - b) * ([ - [)", "< / ([ - [)", "([ - [) ^ 2",
  "([ - [) ^ 3", "[ ^ -2", "a / b", "a as % of b", "a / 7 rounded", "(a - b) / 3 rounded up",
  "[ days at < a day", "[ miles at [ mpg at < a gallon", "[ miles in km", "[°F in celsius",
  "[ days x <", "< split [ ways", "\{ of subtotal", "subtotal + \{", "subtotal - <", "total / [",
  "< off", "coupon: <", "less coupon", "a - coupon", "less <", "rent = < a month", "rent per week",
]

// A note with ranges, and the same note with a figure from within each.
fn quoted_and_real(edit rng: Rng) -> (Text, Text) {
  lines = List.filled_by(10, _ => jottings[rng.below(jottings.size)])
  var quoted = "", real = ""
  for char in "a: <\nb: <\ncoupon: <\n{lines.join("\n")}".chars {
    (low, width) = (2 + rng.below(40), rng.below(3) * rng.below(20))
    figure = low + [0, width, rng.below(width + 1)][rng.below(3)]
    (before, after) = match char {
      '<' => ("$", "")
      '[' => ("", "")
      '{' => ("", "%")
      else => {
        quoted.push_char(char)
        real.push_char(char)
        continue
      }
    }

    quoted += "{before}{low}{if width > 0 { " to {before}{low + width}" } else { "" }}{after}"
    real += "{before}{figure}{after}"
  }

  (quoted, real)
}

test "wherever the real figures fall, each line's amount is within its answer" (seed: u32) {
  var rng = random.new(seed)
  (quoted, real) = quoted_and_real(edit rng)
  truths = calculate(real)
  for number, row in calculate(quoted) {
    answer = row.input(number)?.answer.quantity else continue
    truth =
      truths[number].input(number)?.answer.quantity else panic("{real} has no line {number + 1}")
    expect (quoted, real, truth.measure, truth.size.joined(answer.size))
      == (quoted, real, answer.measure, answer.size)
  }
}

type Jotting = cost(low: u16, width: u8) | heading | subtotal | typed_total | total

test "a total's ends are the plain sums of its costs' ends" (picks: List<Jotting>) {
  var lines: List<Text> = ["$1"], all = (1, 1), since_total = (1, 1)
  for pick in picks {
    if pick is :cost(low, width) {
      (least, most) = (Int(low) + 1, Int(low) + 1 + width)
      lines.push(if width == 0 { "tape ${least}" } else { "tape ${least}-{most}" })
      all = (all.0 + least, all.1 + most)
      since_total = (since_total.0 + least, since_total.1 + most)
    } else if since_total != (0, 0) {
      (least, most) = since_total
      lines.push(match pick {
        :heading => "# Next"
        :subtotal => "subtotal"
        :total => "total"
        else => if least == most { "subtotal: ${least}" } else { "subtotal: ${least} to ${most}" }
      })

      since_total = (0, 0)
    }
  }

  total = calculate("{lines.join("\n")}\ngrand total")[lines.size].input(0)
  expect total?.answer.quantity.size == Range.between(Number(all.0), Number(all.1))
}
