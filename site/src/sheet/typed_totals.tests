import ../helpers { ending, expect_answers, last_answer }
import ./explaining { left_out }
import ./sheet { calculate }

test "a typed total isn't counted again" {
  expect_answers("""
    hire $120 => $120
    fuel $80 => $80
    truck total: $200 => $200
    boxes $40 => $40
    total so far $240 => $240
    hotel $258 total => $258
    total => $498
    truck total / 2 => $100
    """)
}

test "two totals with different labels aren't one because their amounts match" {
  word = each("subtotal", "total")
  expect last_answer("Truck {word}: $200\nPacking {word}: $200\ntotal") == "$400"
}

test ending {
  "Truck total: $200; Packing total: $200; move total: $400; total"    => "$400"
  "Truck subtotal: $200; subtotal: $200; total"                        => "$200"
  "$120; $80; subtotal; truck total: $200; total"                      => "$200"
  "$120; $80; Truck subtotal; Packing subtotal: $200; total"           => "$400"
  "$120; $80; $40; truck total: $200; packing total: $40; total"       => "$240"
  "$120; $80; subtotal; total with tax: $216; total"                   => "$200"
  "hire: $120; $80; truck total = hire + $80; total"                   => "$200"
  "sofa: $500; sofa total = sofa + 8%; total"                          => "$540"
  "$100; subtotal; total tax: 8% of subtotal; total"                   => "$108"
  "$100; subtotal; shipping total: $5; 8% of subtotal"                 => "$8"
  "$120; $80; truck total: $200; $40; subtotal"                        => "$40"
  "$120; $130; truck total - $200"                                     => "$50"
  "# Truck; $200; # Summary; Truck total: $200; $5; total"             => "$205"
  "# Truck; $200 +; # Summary; Truck total: $200; $5; total"           => "$205"
  "# Truck; $120; $80; # Summary; Truck total: $200; grand total"      => "$200"
  "# Truck; $200; # Packing; $40; # Summary; move total: $240; grand total" => "$240"
  "# Monday; food total: $20; # Tuesday; food total: $20; grand total" => "$40"
}

table Wording | text: Str {
  label       | "JOB total:"
  equation    | "JOB Total ="
  bare        | "JOB total"
  sentence    | "the total cost of JOB is"
  spent       | "total spent on JOB:"
  after_label | "JOB: total"
  subtotal    | "JOB subtotal:"
  subtotal_of | "subtotal of JOB"
}

// A job comes to $200 or $300, so amounts often match. A loose cost is $7.
type Jotting =
  | job(wording: Wording, is_dear: Bool, is_itemized: Bool)
  | job_again(Wording, pick: u8)
  | cost
  | cost_in_total
  | subtotal
  | total
  | share
  | total_so_far

test "each cost is counted once, and each typed total that's passed over is flagged" (
  jottings: List<Jotting>,
) {
  var lines: List<Text> = ["tape $7", "total"], jobs = List<Int>()
  var sum = 7, passed_over = 0, has_loose_costs = false
  for jotting in jottings {
    match jotting {
      :job(wording, is_dear, is_itemized) => {
        amount = if is_dear { 300 } else { 200 }
        if is_itemized or has_loose_costs {
          lines.extend(["hire ${amount - 80}", "fuel $80"])
          passed_over += 1
        }

        lines.push("{wording.text.replace("JOB", "job {jobs.size}")} ${amount}")
        jobs.push(amount)
        sum += amount
      }
      :job_again(wording, pick) => {
        if jobs.is_empty() { continue }
        job = pick % jobs.size
        lines.push("{wording.text.replace("JOB", "job {job}")} ${jobs[job]}")
        passed_over += 1
      }
      :cost | :cost_in_total => {
        lines.push(if jotting == :cost { "tape $7" } else { "tape $7 total" })
        sum += 7
      }
      :subtotal => lines.push("subtotal")
      :total => lines.push("total")
      :share => lines.push("total / 2")
      :total_so_far => {
        lines.push("total so far ${sum}")
        passed_over += 1
      }
    }

    if jotting != :share { has_loose_costs = jotting is :cost | :cost_in_total }
  }

  note = "{lines.join("\n")}\ntotal"
  expect last_answer(note) == "${sum.with_commas()}"
  expect left_out(calculate(note)[lines.size]).size
    == passed_over + jottings.count(jotting => jotting == :share)
}

test "a total waits while a typed total may repeat sections that have a broken line" {
  rest = "# Packing; $40; # Summary; Truck total: $200; move total: $240; total"
  expect ending("# Truck; $120; $80; {rest}") == "$240"
  expect ending("# Truck; $120; $80 +; {rest}") == "waiting"
}

test "a typed total isn't counted again if one of its lines replaces another" {
  expect ending("sofa: $800; sofa - $50; $7; tape total: $7; seat total: $750; total") == "$757"
}

// Each comes to $750.
const bills: List<Text> = [
  "$700; $50",
  "sofa: $800; sofa - $50",
  "sofa: $600; sofa + 25%",
  "sofa: $750; sofa",
  "sofa: $700; rug: $50; both = sofa + rug",
  "sofa: $800; coupon: $50; sofa - coupon",
  "sofa: $500; rug: $100; both = sofa + rug; both + 25%",
]

test "a total is the same whichever way the lines under its typed totals are worked out" {
  (rest, due) = each(
    ("$7; tape total: $7; seat total: $750", "$757"),
    ("$7; seat total: $750; tape total: $7", "$757"),
    ("$7; $9; rope total: $9; tape total: $7; seat total: $750", "$766"),
    ("$7; tape total: $7; seat total: $750; seat total / 2", "$757"),
    ("$7; tape total: $7; bed total: $800", "$1,557"),
    ("subtotal; seat total: $750", "$750"),
    ("subtotal; seat total: $750; seat total + $7", "$757"),
  )
  for bill in bills {
    expect (bill, ending("{bill}; {rest}; total")) == (bill, due)
  }
}

test "a total that's written as a sum of names isn't counted again" {
  lines = "hire: $120; fuel: $80; truck total = hire + fuel; my half: truck total / 2; total"
  expect ending(lines) == "$200"
}

test "however a line that's called a total gets its amount, what's made of it isn't a new cost" {
  (lines, sum) = each(
    ("$120; $80; truck total: $200", 200),
    ("hire: $120; $80; truck total = hire + $80", 200),
    ("hire: $120; fuel: $80; truck total = hire + fuel", 200),
    ("hire: $120; $5; fuel: $80; truck total: hire and fuel", 205),
    ("hire: $160; truck total = hire + 25%", 200),
    ("rate = $40 a day; truck total = rate for 5 days", 200),
    ("$120; $80; truck total: total", 200),
  )
  (use, extra) = each(
    ("truck total", 0),
    ("truck total / 2", 0),
    ("truck total split 3 ways", 0),
    ("with tax = truck total * 1.08", 0),
    ("$500 - truck total", 0),
    ("tip: 10% of truck total", 20),
  )
  expect ending("{lines}; {use}; $7; total") == "${sum + extra + 7}"
}

test "a total that's a sum of names stands for no other line, and can be added to" {
  start = "coffee: $4; soup: $6; $1; pie: $9; Monday total = coffee + soup"
  expect ending("{start}; subtotal") == "$20"
  expect ending("{start}; Monday total + 10%; total") == "$21"
  expect ending("{start}; Tuesday total = coffee + pie; total") == "$24"
  expect ending("{start}; day total: $20; total") == "$20"
}

test "a sum of names is a subtotal, even if it isn't called one" {
  start = "van: $100; fuel: $50; both = van + fuel"
  expect ending("{start}; both / 2; total") == "$150"
  expect ending("{start}; my share: both / 2; tip: 10% of both; total") == "$165"
  expect ending(
    "van: $100; fuel: $50; boxes: $40; monday = van + fuel; tuesday = van + boxes; total"
  ) == "$290"
}

test "whatever a sum of names is called, what's built on it comes to the same" {
  name = each("both", "both total", "the refund", "discounts total")
  sum = each("van + fuel", "van and fuel", "(van + tolls) + gas", "pair + gas", "base + markup")
  parts = match sum {
    "van + fuel" | "van and fuel" => "van: $100; fuel: $50"
    "base + markup" => "markup: 25%; base: $120"
    "pair + gas" => "van: $100; tolls: $20; gas: $30; pair = van + tolls"
    else => "van: $100; tolls: $20; gas: $30"
  }

  for (use, due) in [
    ("IT", 150),
    ("IT / 2", 150),
    ("2 * IT", 150),
    ("IT + IT", 150),
    ("$500 - IT", 150),
    ("half = IT split 2 ways; half + $5", 150),
    ("daily = IT / 3 days; daily * 7 days", 150),
    ("10% of IT", 165),
    ("IT + 10%", 165),
    ("all in = IT - $20; all in / 2", 130),
    ("# Next; IT / 2", 150),
  ] {
    // That takes a discount away, which the next test is for.
    if use == "$500 - IT" and not name.starts_with("both") { continue }

    note = "{parts}; IT = {sum}; {use}; $7; grand total".replace("IT", name)
    expect (note, ending(note)) == (note, "${due + 7}")
  }
}

test "a sum of discounts is still taken away, whatever it's called" {
  name = each("discounts", "total discount")
  start = "sofa: $800; subtotal; coupon: $50; voucher: $20; IT = coupon + voucher"
  for (use, due) in [
    ("less IT", "$730"),
    ("sofa - IT", "$730"),
    ("IT off sofa", "$730"),
    ("subtotal - IT", "$730"),
    ("less 2 * IT", "$660"),
    ("net = sofa - IT; net + 10%", "$803"),
    ("less IT; total; total + 10%", "$803"),
  ] {
    expect (use, ending("{start}; {use}; total".replace("IT", name))) == (use, due)
  }
}

test "tax and a discount on a typed subtotal are counted, if it matches its lines" {
  bill = "lamp $200; subtotal: $1000"
  rest = "discount: $100; after discount: subtotal - discount; tax: 8% of after discount; total"
  expect ending("sofa $800; {bill}; {rest}") == "$972"
  expect ending("sofa $850; {bill}; {rest}") == "broken"
  expect ending("sofa $850; {bill}; total") == "$1,050"

  truck = "# Truck; hire: $120; fuel: $80; {each("truck total: $200", "truck total = hire + fuel")}"
  uses = "truck total + 8%; truck total / 2; total"
  expect ending("{truck}; {uses}") == "$216"
  expect ending("{truck}; {uses}; # Packing; boxes $40; grand total") == "$256"
  expect ending("hire: $120; fuel: $80; subtotal = hire + fuel; subtotal + 8%; total") == "$216"
}

// What's built on IT, and whether that adds to it or takes from it.
const sequels: List<(Text, Bool)> = [
  ("IT + 8%", true),
  ("$5 + IT", true),
  ("$20 off IT", true),
  ("IT + 8% rounded", true),
  ("tax: 8% of IT; due = IT + tax", true),
  ("rebate: $100; net = IT - rebate; 8% of net", true),
  ("again = IT; again - 10%", true),
  ("total with tax = IT + 8%", true),
  ("# Next; IT + $5", true),
  ("IT", false),
  ("8% of IT", false),
  ("IT / 2", false),
  ("IT + IT", false),
  ("$2000 - IT", false),
  ("(IT + $50) / 2", false),
  ("# Next; IT; $5", false),
]

test "a typed total works as the page's own if it matches, and else nothing can be added to it" {
  heading = each("", "# Seat; ", "$3; # Seat; ")
  (bill, last) = (bills[each(0..bills.size)], each("total", "grand total"))
  for (sequel, adds_to_it) in sequels {
    rest = "{sequel.replace("IT", "seat total")}; tape $7; {last}"
    due = ending("{heading}{bill}; seat total: subtotal; {rest}")
    expect due != "broken"
    expect (rest, ending("{heading}{bill}; seat total: $750; {rest}")) == (rest, due)
    expect (rest, ending("{heading}{bill}; seat total: $700; {rest}") == "broken")
      == (rest, adds_to_it)
  }
}

test "a total that only adds names stands for just those, under any heading or label" {
  (heading, label) = each(
    ("# Van", "truck total"),
    ("# Truck", "truck total"),
    ("# Truck", "subtotal"),
    ("# Truck", "total"),
  )
  start = "{heading}; hire: $120; tolls: $10; fuel: $80; {label} = hire + fuel"
  expect ending("{start}; total") == "$210"
  expect ending("{start}; {label} + 10%; {label} / 2; total") == "$230"
}

test "a running total of names isn't counted along with the subtotal in it" {
  lines = "hire: $120; fuel: $80; subtotal = hire + fuel; box: $40; total = hire + fuel + box"
  expect ending("{lines}; total") == "$240"
  expect ending("tolls $10; {lines}; total + $1; total") == "$251"
}

test "a typed total is never counted in place of lines that it doesn't come to" {
  lines = each(
    "$120; $80; van total: $150; # B; van total; $40; subtotal + 10%",
    "sofa: $800; sofa + 8%; sofa + 10%; subtotal: $1744; subtotal + $5",
    "$100; subtotal; subtotal + 8%; subtotal + 9%; total: $217; total + $5",
  )
  expect ending("{lines}; grand total") == "broken"
}

test "a typed total isn't compared with the page's totals among its lines" {
  expect ending("# A; $100; # B; grand total; $5; total: $5; total + $1; grand total") == "$106"
  expect ending(
    "# A; $100; total; # B; A total / 2; $5; # C; $1; grand total: $106; grand total + $1; grand total"
  ) == "$107"
}

test "a total that matches its lines can be added to, though an earlier one like it didn't" {
  lines = "# Truck; $120; truck total: $200; $80; truck total: $200; truck total + 8%; total"
  expect ending(lines) == "$216"
}

test "a typed total that matches its lines doesn't make the next one a repeat of them" {
  expect ending("$120; $80; truck total: $200; packing total: $200; total") == "$400"
}

test "typed totals in a row that share out the lines above them aren't new costs" {
  lines = "hire $120; fuel $80; boxes $40; cleaner $150"
  row = "truck total: $200; packing total: $40; cleaning total: $150"
  expect ending("{lines}; {row}; total") == "$390"
  expect ending("{lines}; {row}; move total: $390; total") == "$390"
  expect ending("{lines}; {row}; movers total: $600; total") == "$990"
}

// Small amounts often match each other, or some of the others together.
type Share = u8 where 1 <= it <= 4
type Shares = List<Share> where 2 <= it.size <= 6

test "however many typed totals share out some lines, the total is that of the lines" (
  shares: Shares,
) {
  costs = shares.map(share => "${share - 1}; $1").join("; ")
  sum = shares.sum(share => Int(share))
  for label in ["job N total:", "subtotal:", "job total", "// next; job N total ="] {
    row = List.filled_by(shares.size, at => "{label.replace("N", "{at}")} ${shares[at]}").join("; ")
    for (lines, more) in [
      ("COSTS; ROW", 0),
      ("COSTS; subtotal; ROW", 0),
      ("COSTS; ROW; tape $7", 7),
      ("COSTS; ROW; move total: ${sum}", 0),
      ("COSTS; ROW; movers total: $600", 600),
      ("$50; old total: $50; COSTS; ROW", 50),
      ("# Job 1; ${shares[1]}; # Next; COSTS; ROW", 0),
      ("a: $2; b: $3; pair total = a + b; COSTS; extra total: $5; ROW", 5),
    ] {
      note = lines.replace("COSTS", costs).replace("ROW", row)
      expect (note, ending("{note}; total")) == (note, "${sum + more}")
    }
  }
}

const shared_out = "$200; $40; $150; truck total: $200; packing total: $40; cleaning total: $150"

test "what's built on one of those is no cost, and nothing can be added to it" {
  name = each("truck total", "packing total", "cleaning total")
  expect ending("{shared_out}; {name} / 2; total") == "$390"
  expect ending("{shared_out}; all = truck total + packing total + cleaning total; total") == "$390"
  expect ending("{shared_out}; {name} + 8%; total") == "broken"
  expect ending("{shared_out}; # Next; {name}; subtotal + 8%; grand total") == "broken"
}

test "a row that doesn't come to its lines still has costs in it" {
  expect ending("$200; $40; $150; a total: $200; b total: $40; c total: $151; total") == "$581"
  expect ending("a total: $200; b total: $40; c total: $150; total") == "$390"
}

test "a total that's made of names can be one of such a row, wherever it comes" {
  lines = "rate = $40 a day; hire: $120; fuel: $80; $40; $150"
  truck = "truck total = {each("hire + fuel", "rate for 5 days", "2.5 * fuel")}"
  (packing, cleaning) = ("packing total: $40", "cleaning total: $150")
  row = each(
    "{truck}; {packing}; {cleaning}",
    "{packing}; {truck}; {cleaning}",
    "{packing}; {cleaning}; {truck}",
  )
  expect ending("{lines}; {row}; total") == "$390"
}
