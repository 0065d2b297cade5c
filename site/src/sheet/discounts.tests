import ../helpers { ending, expect_answers, last_answer }
import ./explaining { left_out }
import ./sheet { calculate }

test "a total doesn't add back a discount that was taken away" {
  start = """
    sofa $800 => $800
    table $200 => $200
    subtotal => $1,000
    discount: 10% of subtotal => $100
    """
  expect_answers("""
    {start}
    after discount: subtotal - discount => $900
    tax: 8% of after discount => $72
    total => $972
    """)
  expect_answers("""
    {start}
    less discount => -$100
    total => $900
    """)
}

test "a deposit that's taken away is still a cost, unlike a coupon" {
  expect_answers("""
    # Furniture
    sofa: $800 => $800
    store coupon: $50 => $50
    sofa - store coupon => $750
    total => $750
    # Movers
    movers: $1200 => $1,200
    deposit: $200 => $200
    balance: movers - deposit => $1,000
    total => $1,200
    grand total => $1,950
    """)
}

test "only a discount's name keeps it out of a total" {
  word = each("discount", "coupon", "voucher", "rebate", "refund", "REFUND") + each("", "s")
  for name in ["{word}", "Store {word} (May)", "mail-in-{word}", "{word}_2"] {
    expect last_answer("sofa: $800\n{name}: $50\nsofa - {name}\ntotal") == "$750"
  }

  for name in ["deposit", "{word}ed price", "non{word}"] {
    expect last_answer("sofa: $800\n{name}: $50\nsofa - {name}\ntotal") == "$800"
  }
}

// ITEM is $800 and CUT is $50. `comes_to` leaves out CUT's own line, and a comma parts the lines.
table Use      | lines: Str                                    | comes_to: Int | takes_it_away: Bool {
  minus        | "ITEM - CUT"                                  | 750           | true
  in_words     | "ITEM less the CUT"                           | 750           | true
  less         | "less CUT"                                    | 750           | true
  negated      | "-CUT"                                        | 750           | true
  off          | "CUT off ITEM"                                | 750           | true
  in_a_sum     | "ITEM - ($5 + CUT) + $20"                     | 765           | true
  twice        | "ITEM - 2 * CUT"                              | 700           | true
  less_twice   | "less 2 * CUT"                                | 700           | true
  rounded      | "ITEM - (CUT rounded) rounded"                | 750           | true
  marked_up    | "net = ITEM - CUT; net + 10%"                 | 825           | true
  paired       | "net = ITEM - CUT; rug: $9; both = net + rug" | 759           | true
  unused       | "ask about it"                                | 800           | false
  only_a_share | "ITEM - 10% of CUT"                           | 795           | false
}

data Purchase { is_discount: Bool, use: Use, sequel: Sequel }
type Sequel = nothing | subtotal | added_to | typed_total | heading

test "a total is its costs less its discounts, and flags each discount that it skips" (
  first: Purchase,
  rest: List<Purchase>,
) {
  var lines = List<Text>(), skipped = List<Size>(), sum = 0
  for at, Purchase { is_discount, use, sequel } in [first] + rest {
    (item, cut) = ("item{at}", if is_discount { "coupon n{at}" } else { "deposit n{at}" })
    lines.push("{item}: $800")
    if is_discount and use.takes_it_away { skipped.push(lines.size) } else { sum += 50 }
    lines.push("{cut}: $50")
    for line in use.lines.split_text("; ") {
      lines.push(line.replace("ITEM", item).replace("CUT", cut))
    }

    sum += use.comes_to + if sequel == :added_to { 3 } else { 0 }
    match sequel {
      :nothing => {}
      :subtotal => lines.push("subtotal")
      :added_to => lines.extend(["subtotal", "subtotal + $3"])
      :typed_total => lines.push("job{at} total: $1")
      :heading => lines.push("# Next")
    }
  }

  note = "{lines.join("\n")}\ngrand total"
  expect last_answer(note) == "${sum.with_commas()}"
  flagged = left_out(calculate(note)[lines.size]).map(skip => skip.line)
  expect skipped.all(line => flagged.has(line))
}

test "every kind of total leaves out the discount, and a typed one is matched without it" {
  use = Use.all[each(0..Use.all.size)]
  due = use.comes_to + if use.takes_it_away { 0 } else { 50 }
  bill = "# Sofa; ITEM: $800; CUT: $50; {use.lines}".replace("CUT", "coupon")
  for (rest, more) in [
    ("subtotal", 0),
    ("total in dollars", 0),
    ("total + $7", 7),
    ("subtotal; seat total: DUE; $7; grand total", 7),
    ("subtotal; $7; subtotal; move total: BOTH; move total + $1; total", 8),
    ("# Summary; Sofa total: DUE; grand total", 0),
    ("# Tape; $7; # Summary; move total: BOTH; move total + $1; grand total", 8),
  ] {
    typed = rest.replace("DUE", "${due}").replace("BOTH", "${due + 7}")
    expect (typed, ending("{bill}; {typed}")) == (typed, "${due + more}")
  }
}

test ending {
  "sofa $800; coupon: $50; subtotal; less coupon; total"                                  => "$750"
  "sofa $800; coupon: $50; less 2 * coupon; total"                                        => "$700"
  "sofa: $800; coupon: $50; sofa - coupon; coupon: $20; total"                            => "$770"
  "$800; coupon: $50; voucher: $20; discounts = coupon + voucher; less discounts; total"  => "$730"
  "$800; lamp: $30; rug: $20; refund = lamp + rug; less refund; total"                    => "$800"
  "sofa: $800; coupon: $50; after coupon: sofa - coupon; less 10% of after coupon; total" => "$675"
  "$800; subtotal; discount: 10%; subtotal - discount; total"                             => "$720"
  "$80; coupon: $5; less coupon; $7; tape total: $7; seat total: $75; total"              => "$82"
  // README.md gives these two as limits.
  "sofa $800; coupon: $50; subtotal; subtotal - coupon; total"                            => "$800"
  "sofa $800; subtotal; coupon: $50; (subtotal - coupon) / 2; total"                      => "$850"
}
