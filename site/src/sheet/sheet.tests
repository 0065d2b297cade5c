import ../amounts/measure { Measure }
import ../amounts/number { Number }
import ../amounts/quantity { Quantity }
import ../amounts/range { Range }
import ../amounts/unit { Unit }
import ../amounts/writing { amount_text }
import ../helpers { answers, expect_answers, last_answer }

test "single lines" {
  expect_answers("""
    truck hire at 40 dollars a day for 3 days => $120
    420 miles at 10 mpg at $3.80 a gallon => $159.60
    $25 an hour for 8 hours a day for 5 days => $1,000
    2 coffees a day at $4 each for a week => $56
    0.1 + 0.2 - 0.3 => 0
    1 / 3 * 3 => 1
    -2^2 + 2^-1 => -3.5
    15% off $80 => $68
    $30 as a percentage of $120 => 25%
    $1,000 * 1.05^10 => ≈ $1,628.89
    $86 + 20% split 4 ways => $25.80
    12 ft by 10 ft in square meters => ≈ 11.15 m²
    1,000 sq ft at 350 sq ft per gallon rounded up => 3 gal
    5 miles + 3 hours => broken
    $5 + €5 => broken
    1 / (2 - 2) => broken
    9^9^9 => broken
    """)
}

test "more ways of putting it" {
  expect_answers("""
    rent: $1,825 monthly => $1,825/month
    rent per week => $420/week
    deposit is 2 months of rent => $3,650
    12 monthly payments of $50 => $600
    3 days at $40 => $120
    5 ft 10 in in cm => 177.8 cm
    1h30min at $20 an hour => $30
    split $120 between 3 => $40
    $20 off $100 => $80
    #1 priority $50 => $50
    Call Bob on 555-1234 by 1/8/27
    500-1000 => -500
    hotel: $90 => $90
    $12 at hotel => broken
    $1 200 => broken
    1h30 => broken
    """)
}

test "names, percentages and units are carried from line to line" {
  expect_answers("""
    sales tax = 8% => 8%
    rate: $40 a day => $40/day
    trip = 3 days => 3 days
    rate for trip + sales tax => $129.60
    trip in hours => 72 hours
    sofa: $500 => $500
    sofa with sales tax => $540
    sales tax on sofa => $40
    20% tip on $45 => $9
    $45 on 2 lamps => $45
    """)
}

test "a broken line blanks only what depends on it" {
  expect_answers("""
    # Truck
    hire: $120 => $120
    subtotal => $120
    fuel: $50 + => broken
    spare = fuel / 2 => waiting
    spare * 2 => waiting
    hire * 2 => $240
    total => waiting
    # Packing
    tape $4 => $4
    grand total => waiting
    total => $4
    """)
}

test "subtotals, totals and the grand total" {
  expect_answers("""
    # Truck
    $100 => $100
    $20 => $20
    subtotal => $120
    tax 10% of subtotal => $12
    tip: subtotal * 0.05 => $6
    subtotal => $18
    total => $138
    total split 2 ways => $69
    # Packing
    tape: $4 => $4
    wrap: $6 => $6
    both = tape + wrap => $10
    total => $10
    # Summary
    Truck total => $138
    Packing total => $10
    Truck total => $138
    total => $148
    grand total => $148
    """)
}

test "a subtotal is counted once, whatever is done with it" {
  reuse = each(
    "subtotal",
    "s",
    "t = s",
    "s in cents",
    "s * 2",
    "s + s",
    "s / 3",
    "$99 - s",
    "-s",
    "subtotal: $30",
    "Total $30",
  )
  rows = calculate("$10\n$20\ns = subtotal\n{reuse}\n$5\ntotal")
  expect rows[5].outcome is :answered(total) and amount_text(total.quantity) == "$35"
}

test "a bill can build on its subtotal" {
  expect_answers("""
    subtotal: $100 => $100
    subtotal + 8% => $108
    shipping $5 => $5
    total => $113
    subtotal + 9% => $109
    total => broken
    """)
}

test "a named line that only matches another is a cost of its own" {
  expect_answers("""
    rent: $1,000 => $1,000
    deposit = rent => $1,000
    last month: rent + $200 => $1,200
    sofa: $500 => $500
    delivered = sofa + 10% => $550
    rent => $1,000
    total => $3,750
    """)
}

test "two sections can use one name without their totals overlapping" {
  expect_answers("""
    coffee: $4 => $4
    # Monday
    coffee + $1 => $5
    total => $5
    # Tuesday
    coffee => $4
    coffee => $4
    total => $8
    # Week
    Monday total => $5
    Tuesday total => $8
    total => $13
    // This covers the first line too, and three lines would take its place.
    grand total => broken
    """)
}

test "a total never adds miles to hours" {
  expect_answers("""
    total => broken
    5 miles => 5 mi
    3 hours => 3 hours
    30 min => 30 min
    total => broken
    total in hours => 3.5 hours
    total miles => 5 mi
    """)
}

const vocabulary: List<Text> = [
  "\n", "\n", "\n", "# A", "a:", "b =", "a", "b", "x", "van", "0", "2", "1.5", "3,5", "½", "$",
  "$4", "€5", "8%", "days", "miles", "°C", "a day", "each", "+", "-", "*", "/", "^", "(", ")", "=",
  "//", "at", "for", "of", "off", "and", "in", "per", "as % of", "less", "half", "rounded", "split",
  "subtotal", "total", "grand total", "A total", "one", "way", "dozen", "a dozen", "and a quarter",
  "a week at", "to", "between", "from", "–", "k", "$4-9", "an hour", "(not counted)",
]

test "any jumble of known words has a row for each line, with its marks in order" (
  picks: List<(u8, Bool)>,
) {
  var note = "a: $3\nb = 2 days\n"
  for (pick, is_spaced) in picks {
    note += vocabulary[pick % vocabulary.size] + if is_spaced { " " } else { "" }
  }

  rows = calculate(note)
  expect rows.map(row => row.line.text).join("\n") == note
  for row in rows {
    edges = row.line.marks.flat_map(mark => [mark.span.start, mark.span.end])
    expect edges == edges.sorted() and edges.all(edge => edge <= row.line.text.size)
  }
}

type Jotting = cost(u16) | broken | remark | heading | subtotal | total | grand_total

// The expected answer for some costs in cents, where none stands for a broken line.
fn sum_of(costs: [Int?]) -> Text {
  if costs.has(none) { return "waiting" }
  if costs.is_empty() { "broken" } else { "{costs.sum(cost => cost else 0).with_commas()} cents" }
}

test "each total is the plain sum of the costs that it covers" (jottings: List<Jotting>) {
  var lines: List<Text> = ["Costs"], costs = List<Int?>(), section: Size = 0, since_total: Size = 0
  for jotting in jottings {
    if jotting is :cost(cents) { costs.push(Int(cents) + 2) }
    if jotting == :broken { costs.push(none) }
    lines.push(match jotting {
      :cost(cents) => "tape {Int(cents) + 2} cents => {sum_of([Int(cents) + 2])}"
      :broken => "5 miles + 3 hours => broken"
      :remark => "ask about parking"
      :heading => "# Next"
      :subtotal => "subtotal => {sum_of(costs[since_total..])}"
      :total => "total => {sum_of(costs[section..])}"
      :grand_total => "grand total => {sum_of(costs)}"
    })

    if jotting == :heading { section = costs.size }
    if jotting is :heading | :subtotal | :total | :grand_total { since_total = costs.size }
  }

  expect_answers(lines.join("\n"))
}

test "breaking a line changes just the answers that it feeds" (links: List<(u8, u8)>, pick: u8) {
  broken = pick % (links.size + 1)
  var lines: List<Text> = ["n0 = 1"], is_fed: List<Bool> = [broken == 0]
  for (first, second) in links {
    number = lines.size
    used = [Int(first), Int(second)].map(line => line % (2 * number)).filter(line => line < number)
    lines.push("n{number} = 1" + used.map(line => " + n{line}").join(""))
    is_fed.push(number == broken or used.any(line => is_fed[line]))
  }

  before = calculate(lines.join("\n"))
  lines[broken] += each(" +", " / 0", " + 3 miles", " + nonsense")
  for number, row in calculate(lines.join("\n")) {
    expect before[number].outcome is :answered(_)
    expect if is_fed[number] { row.lacks_answer() } else { row.outcome == before[number].outcome }
  }
}

test "a line waits for a broken name if that name's units would decide how it's read" {
  lines = """
    a week at hotel $90 a night
    a night at hotel, $120
    a night at hotel 6
    a night at hotel $120
    $120 (a night at hotel)
    """
  expect answers("hotel: $90\n{lines}") == ["$90", "$90/night", "$120", "6", "$120", "$120"]
  expect answers("hotel: $90 +\n{lines}")
    == ["broken", "waiting", "waiting", "waiting", "$120", "$120"]
}

const phrases: List<Text> = [
  "", "hotel", "at", "*", "+", "for", "$90 a night", "$5", "6", "3 days", "2 trucks", ",", "van",
]

test "whatever is around a broken name, its line keeps its answer or waits" {
  set_time_limit(120s)
  value = each("$90", "$90 a night", "26 ft")
  use = each("a week at hotel", "hotel at $40 a day", "26 ft at hotel", "(a week at hotel)")
  lines = phrases
    .flat_map(one => phrases.flat_map(other => ["{use} {one} {other}", "{one} {use} {other}"]))
    .join("\n")

  (before, after) = (answers("hotel: {value}\n{lines}"), answers("hotel: {value} +\n{lines}"))
  for number, text in lines.lines() {
    (was, now) = (before[number + 1], after[number + 1])
    if was != "broken" and now != "waiting" { expect (text, now) == (text, was) }
  }
}

// NAME stands for an earlier line.
table Usage    | text: Str              | needs_name: Bool {
  cost         | "$90"                  | false
  rate         | "$40 a day"            | false
  length       | "26 ft"                | false
  spell        | "3 days"               | false
  tax          | "8%"                   | false
  in_passing   | "NAME $50"             | false
  place        | "a night at NAME $120" | false
  doubled      | "NAME * 2"             | true
  size         | "NAME at $40 a day"    | true
  price        | "26 ft truck at NAME"  | true
  price_of_one | "a week at NAME + $5"  | true
}

test "in a note with sizes, prices and totals, breaking a line changes just what it feeds" (
  first: Usage,
  rest: List<(Usage, u8, Bool)>,
  pick: u8,
) {
  // Each section ends with a total.
  broken = pick % (rest.size + 1)
  var note = "", is_fed = List<Bool>(), is_name_fed = List<Bool>(), is_section_fed = false
  for name, (usage, link, ends_section) in [(first, u8(0), false)] + rest {
    named = link % max(name, 1)
    is_name_fed.push(name == broken or (name > 0 and usage.needs_name and is_name_fed[named]))
    is_fed.push(is_name_fed[name])
    is_section_fed = is_section_fed or is_name_fed[name]
    slip = if name == broken { "SLIP" } else { "" }
    note += "n{name}: {usage.text.replace("NAME", "n{named}")}{slip}\n"
    if ends_section {
      note += "total\n# Next\n"
      is_fed.extend([is_section_fed, false])
      is_section_fed = false
    }
  }

  before = calculate(note.replace("SLIP", ""))
  after = calculate(note.replace("SLIP", each(" +", " / 0")))
  for number, fed in is_fed {
    expect if fed {
      after[number].lacks_answer()
    } else {
      after[number].outcome == before[number].outcome
    }
  }
}

test "a subtotal waits for a line that can't yet be told to be a total" {
  lines = "# Costs\ntruck total: size at $40 a day for 3 days\n$5\nsubtotal"
  expect answers("size = 26 ft\n{lines}")[4] == "$5"
  expect answers("size = 2\n{lines}")[4] == "$245"
  expect answers("size = 26 ft +\n{lines}")[4] == "waiting"
}

test "each unit has its proper size" {
  equalities = """
    10 mm = 1 cm; 100 cm = 1 m; 1000 m = 1 km; 1 inch = 2.54 cm; 12 inches = 1 ft; 3 ft = 1 yd
    1760 yd = 1 mile; 640 acres = 1 sq mile; 100 ha = 1 km²; 1 ml = 1 cm³; 1000 ml = 1 liter
    3 tsp = 1 tbsp; 2 tbsp = 1 fl oz; 8 fl oz = 1 cup; 2 cups = 1 pint; 2 pints = 1 quart
    4 quarts = 1 gal; 1 gal = 231 cubic inches; 1000 mg = 1 g; 1000 g = 1 kg; 1000 kg = 1 tonne
    16 oz = 1 lb; 1 lb = 0.45359237 kg; 2000 lb = 1 ton; 60 s = 1 min; 60 min = 1 hour
    24 hours = 1 day; 7 nights = 1 week; 365 days = 1 year; 12 months = 1 year; 1 night = 1 day
    1000 bytes = 1 kB; 1000 kB = 1 MB; 1000 MB = 1 GB; 1000 GB = 1 TB; 1000 Wh = 1 kWh
    100 cents = $1
    """

  for equality in equalities.replace("\n", ";").split(';') {
    expect_answers("{equality.trim().replace("=", "divided by")} => 1")
  }
}

test "an exact answer that's typed back in is the same amount, in the same units" {
  count = Number.parse(each("1", "-1234.5")) else panic("that's a number")
  for unit in Unit.all.filter(unit => unit != :item) {
    var measures: List<Measure> = [
      Measure(unit),
      Measure(unit).per(Measure(:day)),
      Measure(:euro).per(Measure(unit)),
    ]
    if unit.kind == :length {
      measures.extend([Measure(unit, power: 2), Measure(unit, power: 3)])
    }

    for measure in measures {
      amount = Quantity(Range(count), measure)
      text = amount_text(amount)
      expect (text, calculate(text)[0].input(0)?.answer.quantity) == (text, some(amount))
    }
  }
}

// Each can follow an amount, or any other of them.
const sequels: List<Text> = [
  "+ $2", "- 8%", "* $3", "* -2", "/ 4", "^ 2", "^ -1", "of $5", "off $6", "at $7 a day",
  "for 3 days", "split 2", "as % of $8", "in cm", "rounded", "x (2 ft)",
]

test "every order of operators and changes is worked out or refused" {
  set_time_limit(120s)
  start = each("2 m", "-$9") + " " + sequels[each(0..sequels.size)]
  lines = sequels.flat_map(second => sequels.map(third => "{start} {second} {third}"))
  for row in calculate(lines.join("\n")) { expect row.outcome is :answered(_) | :broken(_) }
}

test "another section's total is never this one's" {
  expect_answers("""
    # Truck
    hire $120 => $120
    # Packing
    boxes $40 => $40
    Truck total / 2 => broken
    """)
}

test "a total that's asked for by an earlier heading is that section's, or breaks" {
  heading =
    each("Truck hire", "truck hire:", "🚚 Truck hire", "Truck hire (3 days)", "1. Truck hire")
  ending = each("", "total", "subtotal", "total + $0", "grand total")
  for use in ["_", "_:", "x = _", "_ * 1", "the _ in dollars", "$0 + (_)"] {
    line = use.replace("_", "Truck hire total")
    answer = last_answer("# {heading}\n$120\n{ending}\n# Packing\n$40\ntotal\n{line}")
    if answer != "broken" { expect (line, answer) == (line, "$120") }
  }
}

test "other words before a total leave it this section's" {
  line =
    each("Packing total", "running total", "hire total", "Truck total $40", "Truck total: total")
  expect last_answer("# Packing\n$1\n# Truck\n$120\n# Packing (2)\n$40\n{line}") == "$40"
}
