import ../amounts/unit { Unit }
import ../helpers { expect_answers, last_answer }
import ./sheet { calculate }

test "a times sign between a price and a unit gives money" {
  expect_answers("""
    truck 3 days x $40 => $120
    hotel $79 x 3 nights => $237
    2 movers x 4 hours x $35 => $280
    fuel: 420 miles / 10 mpg * $3.80 => $159.60
    van 2 days times $30 + $15 => $75
    total => $871.60
    rent: $900 => $900
    rent x 12 months => $10,800
    rent * 12 days / 30 days => $360
    55 inch TV x $400 => broken
    $40 a day * 26 ft => broken
    """)
}

test "three of any unit times $40 can stand wherever $120 can" {
  unit = Unit.all[each(0..Unit.all.size)]
  if unit is :percent | :item or unit.kind.is_money { return }
  three = "3 {unit.spellings.words().list().last() else panic("a unit has a spelling")}"
  names = "extent = {three}\nprice = $40\n# Costs\n"

  for place in [
    "IT", "IT + $15", "$500 - IT", "IT + 8%", "IT + 2 weeks x $5", "IT + IT", "(IT + $15) * 2",
    "2 x IT", "IT / 2", "IT split 2 ways", "less IT", "10% off IT", "$5 off (IT)", "IT in cents",
    "IT / 7 rounded", "$600 / (IT)", "IT as % of $600", "(IT) a week", "cost: IT\n$5\ntotal",
  ] {
    due = last_answer(names + place.replace("IT", "$120"))
    expect due != "broken"
    for product in [
      "{three} x $40",
      "$40 * {three}",
      "extent × price",
      "price times extent",
      "{three} x $40 each",
    ] {
      line = place.replace("IT", product)
      expect (line, last_answer(names + line)) == (line, due)
    }
  }
}

test last_answer {
  "$3.80 * 420 miles / 10 mpg"                      => "$159.60"
  "420 miles at 10 mpg x $3.80"                     => "$159.60"
  "$35 x 8 hours a day x 5 days"                    => "$1,400"
  "$2 x 12 ft x 10 ft"                              => "$240"
  "3 days x 8 hours x $35"                          => "$840"
  "$35 x 8 hours x 3 days"                          => "$840"
  "3 days x 8 hours x $35 an hour"                  => "$840"
  "8 hours x 3 days x $35 an hour"                  => "$840"
  "3 days x €40 at 1.10 dollars per euro"           => "$132"
  "$900\ntotal x 12 months"                         => "$10,800"
  "$900 * 2 weeks / 30 days"                        => "$420"
  "($900 * 12 days) / 30 days"                      => "$360"
  "($900 * 12 days + 18 days * $800) / 30 days"     => "$840"
  "$900 * 12 days * 100 sq ft / 30 days / 500 sq ft" => "$72"
  "$900 * 12 days * 8 hours / 30 days / 24 hours"   => "$120"
  "$900 * 12 days * 8 hours / (30 days * 24 hours)" => "$120"
  "$900 * 8 hours * 7 days / (2 weeks * 24 hours)"  => "$150"
  "$40 a day x 2 weeks"                             => "$560"
  "$400 x 55 inch TV"                               => "broken"
  "$12 a bottle x 750 ml wine"                      => "broken"
  "$12 / 2 coffees a day"                           => "6 $·days"
  "€5 x $2"                                         => "10 €·$"
}

// Each can follow an amount, or any other of them.
const sequels: List<Text> = [
  "+ $2", "- 8%", "* $3", "* -2", "/ 4", "^ 2", "^ -1", "of $5", "off $6", "at $7 a day",
  "for 3 days", "split 2", "as % of $8", "in cm", "rounded", "x (2 ft)",
]

test "every order of operators and changes is worked out or refused" {
  set_time_limit(120s)
  start = each("2 m", "-$9") + " " + sequels[each(0..sequels.size)]
  lines = sequels.flat_map(second => sequels.map(third => "{start} {second} {third}"))
  for row in calculate(lines.join("\n")) { expect row.outcome is :answered(_) | :broken(_) }
}
