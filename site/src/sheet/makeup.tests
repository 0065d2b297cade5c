import ../helpers { ending, expect_answers, last_answer }

test "a cost that's built on a typed total of something else is counted" {
  expect_answers("""
    hire $120 => $120
    total distance = 420 miles => 420 mi
    fuel: total distance at 10 mpg at $3.80 a gallon => $159.60
    total => $279.60
    mileage: total distance at $0.99 a mile => $415.80
    total => $695.40
    """)
  expect_answers("""
    # Facts
    total boxes: 30 => 30
    # Costs
    hire $120 => $120
    packing: total boxes * $2 => $60
    total => $180
    grand total => $180
    """)
}

test "a cost that's built on the page's total of something else is counted" {
  expect_answers("""
    first leg 200 miles => 200 mi
    second leg 220 miles => 220 mi
    total => 420 mi
    fuel: total at 10 mpg at $3.80 a gallon => $159.60
    hire $120 => $120
    total => $279.60
    total in miles => 420 mi
    """)
  expect_answers("""
    rent $900 a month => $900/month
    power $100 a month => $100/month
    total => $1,000/month
    first year: total * 12 months => $12,000
    deposit $900 => $900
    total => $12,900
    """)
}

test "what's built on a total of money is skipped, even by way of another unit" {
  longer = "daily = total / 3 days; longer trip: daily * 7 days"
  expect ending("hire $120; fuel $90; total; {longer}; boxes $40; total") == "$250"
  expect ending("hire $120; fuel $80; truck total: $200; truck total / 2; boxes $40; total")
    == "$240"
}

test "a total of another kind doesn't hide the money that it's built on" {
  start = "hire $120; fuel $90; total; daily = total / 3 days"
  way = each("subtotal; subtotal * 7 days", "dearer = daily + $10 a day; dearer * 7 days")
  expect ending("{start}; {way}; total") == "$210"
}

test "a total turns to such a cost, but not to another amount of its own rank" {
  expect ending("200 miles; 220 miles; total; total at $2 a mile; total") == "$840"
  expect ending("200 miles; 220 miles; total; total at 60 mph; total") == "420 mi"
  expect ending("200 miles; 220 miles; total; total at 60 mph; 1 hour; total in hours") == "8 hours"
  expect ending("€200; €50; total; total at 1.10 dollars per euro; total") == "€250"
  expect ending("$120; total time: 2 hours; help: total time at €20 an hour; total") == "broken"
}

// Ten of any of these, times its factor, is $20.
table Fact | unit: Str         | factor: Str {
  miles    | "miles"           | "$2 a mile"
  hours    | "hours"           | "$2 an hour"
  weight   | "kg"              | "$2 a kg"
  boxes    | "boxes"           | "$2"
  rent     | "dollars a month" | "2 months"
  euros    | "euros"           | "2 dollars per euro"
}

type Totaling = typed | typed_below_its_lines | by_the_page

// What's done with a cost that was built on a total of facts.
type Use = nothing | marked_up | paired | matched | doubled | typed_total

type Jotting =
  | facts(Fact, Totaling)
  | built_cost(pick: u8, Use)
  | cost
  | total
  | total_by_way_of_days

test "a total is the plain sum of its costs, whatever other totals they're built on" (
  first: (Fact, Totaling),
  jottings: List<Jotting>,
) {
  var lines: List<Text> = ["tape $7", "bill = total"], costs = List<Text>(), sum = 7
  for at, jotting in [Jotting.facts(first.0, first.1)] + jottings {
    match jotting {
      :facts(fact, totaling) => {
        if totaling != :typed { lines.extend(["total", "4 {fact.unit}", "6 {fact.unit}"]) }
        (name, amount) = if totaling == :by_the_page {
          ("f{at}", "subtotal")
        } else {
          ("total f{at}", "10 {fact.unit}")
        }

        lines.push("{name} = {amount}")
        costs.push("{name} * {fact.factor}")
      }
      :built_cost(pick, use) => {
        cost = costs[pick % costs.size]
        (sequel, both) = match use {
          :nothing => ("", 20)
          :marked_up => ("c{at} + 10%", 22)
          :paired => ("d{at}: {cost}\nboth = c{at} + d{at}", 40)
          :matched => ("deposit = c{at} + $5", 45)
          :doubled => ("2 * c{at}", 60)
          :typed_total => ("toll $5\njob{at} total = c{at} + $5", 25)
        }

        lines.extend(["c{at}: {cost}", sequel])
        sum += both
      }
      :cost => {
        lines.push("tape $7")
        sum += 7
      }
      :total => lines.push("bill = total in dollars")
      :total_by_way_of_days => lines.extend(["share = bill / 3 days", "share * 7 days"])
    }
  }

  note = lines.join("\n")
  expect last_answer("{note}\ntotal in dollars") == "${sum.with_commas()}"

  // A line that adds such a cost to a total of money is counted in that total's place.
  expect last_answer("{note}\nbill = total in dollars\nbill + {costs[0]}\ntotal in dollars")
    == "${(sum + 20).with_commas()}"
}
