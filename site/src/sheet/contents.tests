import ../amounts/number { Number }
import ../amounts/range { Range }
import ../helpers { ending, expect_answers, last_answer }
import ./sheet { calculate }

test "a line that has only a share of a cost doesn't take that cost's place" {
  expect_answers("""
    # Truck
    hire $200 => $200
    total => $200
    # Mine
    Truck total / 2 => $100
    food $50 => $50
    subtotal => $150
    grand total => $250
    subtotal + 8% => $162
    total => $162
    grand total => broken
    """)
}

test ending {
  "# A; $200; total; # B; A total / 2; total; # C; A total; B total; total"      => "broken"
  "# A; $200; total; # B; A total / 2; total; # C; B total; B total; total"      => "$100"
  "$10; s = subtotal; s + s; subtotal; subtotal + $5; total"                     => "broken"
  "$120; $80; van total: $200; # B; van total; $40; subtotal + 10%; grand total" => "$264"
}

// Each of the last four works on one of the totals so far.
type Jotting =
  | cost
  | heading
  | subtotal
  | total
  | repeated(pick: u8)
  | extended(pick: u8)
  | halved(pick: u8)
  | doubled(pick: u8)

// The costs are 1, 100, 10,000 and so on, so one that's lost can't hide behind one that's doubled.
fn expect_each_cost_once(jottings: [Jotting]) {
  var lines: List<Text> = ["$1", "t0 = subtotal"], totals = 1, sum = "1"
  for jotting in jottings {
    cost = "$10{"0".repeat(sum.size)}"
    lines.push(match jotting {
      :cost => cost
      :heading => "# Next"
      :subtotal => "t{totals} = subtotal"
      :total => "t{totals} = total"
      :repeated(pick) => "t{pick % totals}"
      :extended(pick) => "t{pick % totals} + {cost}"
      :halved(pick) => "t{pick % totals} / 2"
      :doubled(pick) => "t{pick % totals} + t{pick % totals}"
    })

    if jotting is :cost | :extended(_) { sum = "10{sum}" }
    if jotting is :subtotal | :total and last_answer(lines.join("\n")) != "broken" { totals += 1 }
  }

  outcome = calculate("{lines.join("\n")}\ngrand total")[lines.size].outcome
  if outcome is :answered(total) {
    expect total.quantity.size == Number.parse(sum).map(figure => Range(figure))
  } else {
    // It takes two uses of one total, of which one adds to it, to leave no right answer.
    uses = jottings.count(jotting => jotting is :extended(_) | :halved(_) | :doubled(_))
    expect outcome is :broken(:overlap(_))
    expect uses >= 2 and jottings.any(jotting => jotting is :extended(_))
  }
}

test "a grand total has each cost just once, however its totals are reused" (
  jottings: List<Jotting>,
) {
  expect_each_cost_once(jottings)
}

test "that goes for every way to reuse a subtotal, total that and reuse it again" {
  expect_each_cost_once([
    each(Jotting.cost, :heading),
    each(Jotting.repeated(0), :extended(0), :halved(0), :doubled(0)),
    each(Jotting.cost, :repeated(0), :extended(0), :halved(0)),
    each(Jotting.subtotal, :total),
    each(Jotting.repeated(1), :extended(1), :halved(1), :doubled(1)),
  ])
}

test "a total has the tax, however that's written" {
  start = each("$60; $40; subtotal", "subtotal: $100", "# A; $100; total; # B; A total; subtotal")
  tax = each(
    "8% of subtotal",
    "subtotal * 0.08",
    "subtotal at 8%",
    "rate = 8%; rate of subtotal",
    "subtotal + 8%",
    "due = subtotal + 8%; due",
    "subtotal + 8% of subtotal",
    "subtotal + 8% rounded",
    "tax = 8% of subtotal; subtotal + tax",
    "subtotal + 20% - $12",
    "10% off (subtotal + 20%)",
  )
  expect ending("{start}; {tax}; tape $5; {each("total", "grand total")}") == "$113"
}

test "a discount's own line isn't a cost, and a line that adds to a sum of names replaces it" {
  expect ending("$100; subtotal; discount = 10% of subtotal; subtotal - discount; total") == "$90"
  expect ending("flat: $900; parking: $100; rent = flat + parking; deposit = rent + $200; total")
    == "$1,200"
}

test "a total has no answer if two lines would each take the sofa's place" {
  expect ending("sofa: $800; sofa + 8%; sofa + 10%; total") == "broken"
}

// Each is counted in the sofa's place. Its N is changed for each use, and it adds `extra` dollars.
table Variant   | lines: Str                                  | extra: Int | is_sum: Bool {
  again         | "sofa"                                      | 0          | false
  converted     | "sofa in dollars"                           | 0          | false
  taxed         | "sofa + 10%"                                | 80         | false
  taxed_by_name | "taxN: 10%; sofa + taxN"                    | 80         | false
  reduced       | "$50 off sofa"                              | -50        | false
  twice_changed | "dueN = sofa + 10%; dueN + 10%"             | 168        | false
  subtotaled    | "subtotal; sofa + 10%; subtotal; subtotal + $1" | 81     | false
  paired        | "rugN: $9; bothN = sofa + rugN"             | 9          | true
  unnamed_pair  | "rugN: $9; sofa + rugN"                     | 9          | true
  pair_added_to | "rugN: $9; bothN = sofa + rugN; bothN + $1" | 10         | true
}

test "a cost is in a total just once, unless two sums of names share it" {
  (first, second) = (Variant.all[each(0..Variant.all.size)], Variant.all[each(0..Variant.all.size)])
  (one, other) = (first.lines.replace("N", "1"), second.lines.replace("N", "2"))
  expect ending("sofa: $800; {one}; total") == "${800 + first.extra}"

  both = "${(1600 + first.extra + second.extra).with_commas()}"
  expect ending("sofa: $800; {one}; # Next; {other}; grand total")
    == if first.is_sum and second.is_sum { both } else { "broken" }

  // Neither takes the place of a line that the total doesn't cover.
  expect ending("sofa: $800; # Next; {one}; {other}; total") == both
}

test "two lines can share a name that neither is counted in place of" {
  lines = each(
    "tax: 10%; sofa: $800; rug: $200; sofa + tax; rug + tax",
    "coupon: $50; sofa: $900; rug: $300; sofa - coupon; rug - coupon",
    "rent: $300; deposit = rent; last = rent + $200",
    "price: $100; 4 * price; 6 * price",
    "sofa: $1100; 3 miles; far: 2 miles; far + 1 mile; far + 2 miles",
  )
  expect ending("{lines}; total") == "$1,100"
}

test "a line that adds to a subtotal has taken the place of the lines in it" {
  other = each("sofa + 10%", "both = sofa + rug")
  expect ending("sofa: $800; rug: $9; subtotal; subtotal + 8%; {other}; total") == "broken"
}
