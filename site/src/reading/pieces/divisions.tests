import ../../amounts/unit { Unit }
import ../../helpers { expect_answers, last_answer }

test "dividing by a name divides, even if the name is also a unit" {
  expect_answers("""
    cost = $300 => $300
    days = 3 => 3
    cost / days => $100
    2 * cost / days => $200
    ($200 + $100) / days => $100
    cost per day => $300/day
    """)
  expect last_answer("cost = $300\ndays = 3 +\ncost / days") == "waiting"
  expect last_answer("nights: 3\nhotel $270\ntotal\ntotal / nights") == "$90"
  expect last_answer("people = 3\n$90/people") == "$30"
  expect last_answer("w = 4 m\nh = 2 m\n{each("w / h", "w/h")}") == "2"
}

test "a unit is still a unit after per or a, in what's converted to, and where it's no name" {
  expect_answers("""
    cost = $300 => $300
    day = 3 => 3
    h = 2 => 2
    cost per day => $300/day
    cost a day => $300/day
    $3 an hour in dollars/day => $72/day
    10 m/s in km / h => 36 km/hour
    rent: $1200 a month => $1,200/month
    rent / week => ≈ $276.16/week
    """)
}

const dividends: List<Text> = [
  "cost", "2 * cost", "($200 + $100)", "total", "total km", "$300", "$200-$300", "$90 a night",
  "12", "12 boxes", "12 big boxes", "10-20 boxes", "(4 + 8) km", "count km", "1 hour 30 min",
  "an hour and a half", "2 x a week", "a week at cost", "third of 12", "less the cost",
]

test "dividing by a name gives the same answer, whatever it's called" {
  set_time_limit(120s)
  dividend = dividends[each(0..dividends.size)]
  names = Unit.all.filter_map(unit => unit.spellings.words().list().last())
    + ["days", "h", "sq ft", "mph", "days away", "a day", "100 km", "monthly", "box"]

  for slash in [" / ", "/"] {
    note = "cost = $300\ncount = 12\n$60\n6 km\nIT = 3\n{dividend}_IT"
    due = last_answer(note.replace("_", slash.replace("/", "÷")).replace("IT", "people"))
    for name in names {
      // A name for a word of the dividend would change that too.
      if dividend.contains(name) { continue }
      line = note.replace("_", slash).replace("IT", name)
      expect (line, last_answer(line)) == (line, due)
    }
  }
}
