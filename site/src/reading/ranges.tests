import ../helpers { expect_answers, last_answer }
import ../sheet/explaining { trouble_with }
import ../sheet/sheet { calculate }

test "a price range breaks its line, and holds up only the total" {
  expect_answers("""
    movers $400-$600 => broken
    tape $4 => $4
    total => waiting
    $400 - $600 => -$200
    $600-$400 => $200
    $100-$20-$30 => $50
    """)
}

test "an unspaced dash between prices is a range if they rise, and otherwise subtracts" {
  (first, second) = (each(9, 400, 1200), each(9, 400, 1200))
  form = each("$N", "£N.50", "N€", "N dollars", "$Nk", "$N/hour", "$N each")
  (low, high) = (form.replace("N", "{first}"), form.replace("N", "{second}"))
  line = each("_", "movers: _", "2 movers - _ - ask Sam", "2 * _", "(_) + 8%", "less _")
  dash = each("-", "–")

  tight = line.replace("_", "{low}{dash}{high}")
  spaced = last_answer(line.replace("_", "{low} {dash} {high}"))
  if first < second {
    expect trouble_with(calculate(tight)[0])?.detail.contains("one figure") == true
  } else {
    expect last_answer(tight) == spaced
  }
}

test "a space, a longer chain or a plain number makes it a minus" {
  expect last_answer(
    each("$4 -$6", "$4- $6", "$4−$6", "$1-$2-$1", "$4-$1-$5", "$4 - $1-$5", "($4)-($6)")
  ) == "-$2"
  expect last_answer("4-6") == "-2"
}

test "a range or a ratio isn't worked out as a sum" {
  expect_answers("""
    movers between $400 and $600 => broken
    $400 split 50/50 => broken
    $400 split 60-40 => broken
    $400 split (60-40) => $20
    between us, $400 and $600 => $1,000
    """)
}

test "no wording of a range of prices gives a figure" {
  form = each("$N", "N euros", "$N an hour", "about $N")
  range = each("between A and B", "from A to B", "A to B", "A or B", "A up to B")
    .replace("A", form.replace("N", "400"))
    .replace("B", form.replace("N", "600"))
  line = each("_", "movers: _", "2 movers, _, ask Sam", "_ + 8%", "x = (_) * 2")
  expect last_answer(line.replace("_", range)) == "broken"
}

test "no ratio is taken for a number of shares" {
  first = each(50, 60, 30)
  ratio = "{first}{each("/", "-", "–")}{100 - first}"
  line = each("$400 split _", "$400 + 8% split _ with Sam", "split $400 by _", "$400 split up _")
  expect last_answer(line.replace("_", ratio)) == "broken"
}
