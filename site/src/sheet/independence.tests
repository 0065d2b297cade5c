import random
import ../helpers { answers, ending, expect_answers }

test "a broken line blanks only what depends on it" {
  expect_answers("""
    # Truck
    hire: $120 => $120
    subtotal => $120
    fuel: $50 + => broken
    spare = fuel / 2 => waiting
    spare * 2 => waiting
    hire * 2 => $240
    total => waiting
    # Packing
    tape $4 => $4
    grand total => waiting
    total => $4
    """)
}

test "breaking a line changes just the answers that it feeds" (links: List<(u8, u8)>, pick: u8) {
  broken = pick % (links.size + 1)
  var lines: List<Text> = ["n0 = 1"], is_fed: List<Bool> = [broken == 0]
  for (first, second) in links {
    number = lines.size
    used = [Int(first), Int(second)].map(line => line % (2 * number)).filter(line => line < number)
    lines.push("n{number} = 1" + used.map(line => " + n{line}").join(""))
    is_fed.push(number == broken or used.any(line => is_fed[line]))
  }

  before = calculate(lines.join("\n"))
  lines[broken] += each(" +", " / 0", " + 3 miles", " + nonsense")
  for number, row in calculate(lines.join("\n")) {
    expect before[number].outcome is :answered(_)
    expect if is_fed[number] { row.lacks_answer() } else { row.outcome == before[number].outcome }
  }
}

test "a line waits for a broken name if that name's units would decide how it's read" {
  lines = """
    a week at hotel $90 a night
    a night at hotel, $120
    a night at hotel 6
    a night at hotel $120
    $120 (a night at hotel)
    """
  expect answers("hotel: $90\n{lines}") == ["$90", "$90/night", "$120", "6", "$120", "$120"]
  expect answers("hotel: $90 +\n{lines}")
    == ["broken", "waiting", "waiting", "waiting", "$120", "$120"]
}

const phrases: List<Text> = [
  "", "hotel", "at", "*", "+", "for", "$90 a night", "$5", "6", "3 days", "2 trucks", ",", "van",
]

test "whatever is around a broken name, its line keeps its answer or waits" {
  set_time_limit(120s)
  value = each("$90", "$90 a night", "26 ft")
  use = each("a week at hotel", "hotel at $40 a day", "26 ft at hotel", "(a week at hotel)")
  lines = phrases
    .flat_map(one => phrases.flat_map(other => ["{use} {one} {other}", "{one} {use} {other}"]))
    .join("\n")

  (before, after) = (answers("hotel: {value}\n{lines}"), answers("hotel: {value} +\n{lines}"))
  for number, text in lines.lines() {
    (was, now) = (before[number + 1], after[number + 1])
    if was != "broken" and now != "waiting" { expect (text, now) == (text, was) }
  }
}

// NAME stands for an earlier line.
table Usage    | text: Str              | needs_name: Bool {
  cost         | "$90"                  | false
  rate         | "$40 a day"            | false
  length       | "26 ft"                | false
  spell        | "3 days"               | false
  tax          | "8%"                   | false
  in_passing   | "NAME $50"             | false
  place        | "a night at NAME $120" | false
  doubled      | "NAME * 2"             | true
  size         | "NAME at $40 a day"    | true
  price        | "26 ft truck at NAME"  | true
  price_of_one | "a week at NAME + $5"  | true
}

test "in a note with sizes, prices and totals, breaking a line changes just what it feeds" (
  first: Usage,
  rest: List<(Usage, u8, Bool)>,
  pick: u8,
) {
  // Each section ends with a total.
  broken = pick % (rest.size + 1)
  var note = "", is_fed = List<Bool>(), is_name_fed = List<Bool>(), is_section_fed = false
  for name, (usage, link, ends_section) in [(first, u8(0), false)] + rest {
    named = link % max(name, 1)
    is_name_fed.push(name == broken or (name > 0 and usage.needs_name and is_name_fed[named]))
    is_fed.push(is_name_fed[name])
    is_section_fed = is_section_fed or is_name_fed[name]
    slip = if name == broken { "SLIP" } else { "" }
    note += "n{name}: {usage.text.replace("NAME", "n{named}")}{slip}\n"
    if ends_section {
      note += "total\n# Next\n"
      is_fed.extend([is_section_fed, false])
      is_section_fed = false
    }
  }

  before = calculate(note.replace("SLIP", ""))
  after = calculate(note.replace("SLIP", each(" +", " / 0")))
  for number, fed in is_fed {
    expect if fed {
      after[number].lacks_answer()
    } else {
      after[number].outcome == before[number].outcome
    }
  }
}

test "a subtotal waits for a line that can't yet be told to be a total" {
  lines = "# Costs\ntruck total: size at $40 a day for 3 days\n$5\nsubtotal"
  expect answers("size = 26 ft\n{lines}")[4] == "$5"
  expect answers("size = 2\n{lines}")[4] == "$245"
  expect answers("size = 26 ft +\n{lines}")[4] == "waiting"
}

test "a summary of typed totals waits for a broken line in an earlier section" {
  truck = "# Truck\nhire $120\nfuel $80\ntotal\n# Packing"
  summary = "total\n# Summary\nTruck total: $200\nmove total: $240\ntotal"
  expect answers("{truck}\nboxes $40\n{summary}")[3..]
    == ["$200", "", "$40", "$40", "", "$200", "$240", "$240"]
  expect answers("{truck}\nboxes $40 +\n{summary}")[3..]
    == ["$200", "", "broken", "waiting", "", "$200", "$240", "waiting"]
}

test "a line waits if it can't be told whether one above is a total, or gives a name" {
  (lines, slip, mended, due) = each(
    ("hotel: $90?; # A; stay total: a week at hotel, 2 * hotel; $5; subtotal", " +", "", "$185"),
    (
      "hotel: $90?; # A; plan: book a night at hotel; # B; 2 days, plan, $40 a day",
      " +",
      "",
      "$80",
    ),
    ("rate = 8%?; # A; sofa: $100; sofa with tax at rate; total", " +", "", "$108"),
    ("size = 26 ft?; 2 days (size at $20 a day)", " +", "", "$40"),
    ("rate = $5 a day?; $20 (rate * 26 ft)", " +", "", "broken"),
    ("sofa: $500; sofa total = sof? + 8%; $5; subtotal", "", "a", "$545"),
    ("# Truck; Truck total $200?; # Summary; $5; Truck total", " +", "", "$200"),
    ("# Truck; $200; total?; # Summary; Truck total; $5; total", " +", "", "$205"),
  )
  expect ending(lines.replace("?", mended)) == due
  expect ending(lines.replace("?", slip)) == "waiting"
}

test "a total waits if it covers a line that adds to a typed one which may not match" {
  lines = each(
    "# Truck; $120; $80?; truck total: $250; # Next; truck total + $5; total",
    "$9?; # A; $60; a total: $20; # B; b total: $40; # C; a total + b total; total",
    "fee: $9; # A; $1?; a total: $1; $58; b total = 2 * fee; c total: $40; # B; b total + $5; total",
  )
  expect ending(lines.replace("?", "")) == "broken"
  expect ending(lines.replace("?", " +")) == "waiting"
}

test "a typed total is in doubt while a later one in its row is broken" {
  row = "$200; $40; $150; a total: $200; b total: $40; {each("c total: $150?", "c total $150?")}"
  lines = "{row}; # Next; b total + $5; total"
  expect ending(lines.replace("?", "")) == "broken"
  expect ending(lines.replace("?", each(" +", " / 0"))) == "waiting"
}

test "a broken line in another section doesn't unsettle a row that shares out its lines" {
  row = "# Food; $9 +; # Move; $200; $40; $150; a total: $200; b total: $40; c total: $150"
  expect ending("{row}; total") == "$390"
  expect ending("{row}; # Next; b total + $5; total") == "broken"
}

test "a total that a broken line elsewhere can't change keeps its answer" {
  start = "# Truck; $200; # Packing; $40; # Food; $9 +; # Rest"
  for (lines, due) in [
    ("Truck total: $200; Packing total: $40; total", "$240"),
    ("see the quote; movers total: $300; $5; total", "$305"),
    ("$120; $80; van total: $200; $7; tape total: $7; total", "$207"),
    ("movers total: $300; # Summary; movers total + $5; total", "$305"),
    ("van total: $200 +; $7; subtotal", "$7"),
    ("$100; subtotal; subtotal + 8% +; 10% of subtotal", "$10"),
    ("rate: $40 a day +; van: a week at rate; # More; van $50 (3 at rate); total", "$50"),
    ("$120; total distance = 40 miles; total distance at $2 a mile; total", "$200"),
  ] {
    expect ending("{start}; {lines}") == due
  }
}

// The amounts are chosen so that typed totals often match.
const jottings: List<Text> = [
  "# Truck", "# Packing", "# Summary", "# Next", "$20", "hire: $20", "hire + $20", "20 miles",
  "subtotal", "total", "grand total", "total in miles", "total / 2", "subtotal + $20",
  "10% of subtotal",
  "Truck total: $20", "Truck total $20", "Packing total: $20", "move total: $40", "move total: $60",
  "subtotal: $20", "Total $40", "total so far $40", "total distance = 20 miles",
  "Truck total", "Packing total", "move total", "move total + 10%", "total distance at $1 a mile",
  "hire total = hire + 10%", "coupon: $20", "less coupon",
  "van total: size at $20 a day for 1 day", "total, size at $20 a day for 1 day",
  "stay total: a week at hotel, 2 * hotel", "plan: book a night at hotel", "plan: a day at rate",
  "again: plan", "2 days, plan, $20 a day", "2 days, again, $20 a day", "plan total $20",
  "total (a night at hotel)", "2 vans, 3 days at rate", "2 days (size at $20 a day)",
  "hire total / 2", "gas/tolls = $20", "(plan) = $20", "hire with 10% discount",
  "Truck total + $20", "both = hire + hotel", "both + 10%", "subtotal = hire + hotel", "$20 off",
  "coupon: $20 off", "size, 2 vans at rate", "$20-$40", "Truck total: $20 to $40",
  "hire + between $20 and $40", "2-3 vans, 3 days at rate", "less the $20 deposit", "Less: hire",
  "minus store coupon", "less 2 vans at rate", "Less total: $20", "tip: 20%",
  "hire with tax at tip", "$20 plus tip at 20%", "$20 and hire at 20%", "hire, tax at tip",
]

type Picks = List<u8> where it.size <= 16

// `marked` are the lines that aren't counted.
fn expect_no_figure_to_change(picks: [u8], marked: [Int] = []) {
  start: List<Text> = ["size = 26 ft", "hotel: $20", "rate = $20 a day"]
  var lines = start + picks.map(pick => jottings[pick % jottings.size])
  for line in marked { lines[line] += " (not counted)" }
  before = answers(lines.join("\n"))

  for broken, text in lines {
    for slip in [
      "{text} +",
      "{text} 3,5",
      text.replace("20", "2,0"),
      text.replace("hire +", "hir +"),
    ] {
      if slip == text { continue }
      edited = lines[..broken] + [slip] + lines[broken + 1..]
      after = answers(edited.join("\n"))
      if after[broken] != "broken" or before[broken] == "" { continue }

      for number, now in after {
        if now is "" | "broken" | "waiting" { continue }
        expect (edited, number, now) == (edited, number, before[number])
      }
    }
  }
}

test "while any line is broken, every other answer is as it was or blank" (picks: Picks) {
  expect_no_figure_to_change(picks)
}

test "that goes for hundreds of long notes too" {
  set_time_limit(120s)
  var rng = random.new(each(1, 2, 3, 4))
  for _ in 0..100 {
    expect_no_figure_to_change(List.filled_by(12, _ => u8(rng.below(jottings.size))))
  }
}

test "and for notes with lines that aren't counted" {
  set_time_limit(120s)
  var rng = random.new(each(1, 2, 3, 4))
  for _ in 0..100 {
    picks = List.filled_by(12, _ => u8(rng.below(jottings.size)))
    expect_no_figure_to_change(picks, marked: List.filled_by(4, _ => rng.below(15)))
  }
}
