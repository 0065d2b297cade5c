import ../../helpers { expect_answers, last_answer }
import ../scope { Name }
import ../tokens/tokens { tokenize }

fn meanings(line: Str) -> List<Text> {
  var names = Scope()
  for at, text in ["truck", "Truck Hire", "x"] { names.define(Name { text, line: at }) }
  pieces_of(tokenize(line), names).map(piece => match piece.meaning {
    :operand(found) => found.text()
    :operator(operator) => "<{operator.name}>"
    :change(_) => "<change>"
    :units(_) => "<units>"
    :bad_number => "<bad number>"
    else => piece.first.text
  })
}

expect meanings("van at $40 a day for a week") == ["van", "<at>", "$40/day", "<lasting>", "1 week"]
expect meanings("truck  hire + TRUCK") == ["Truck Hire", "<plus>", "truck"]
expect meanings("x x 3") == ["x", "<times>", "3"]
expect meanings("half the truck") == ["0.5", "<of>", "the", "truck"]
expect meanings("5 km in miles rounded up") == ["5 km", "<change>", "<change>"]
expect meanings("truck per day") == ["truck", "<units>"]
expect meanings("grand total in hours") == ["grand total in hours"]
expect meanings("total as a % of x") == ["total", "<as_percent_of>", "x"]
expect meanings("bread 3,50") == ["bread", "<bad number>"]

test "w/ means with, unless w is a name" {
  expect_answers("""
    dinner $120 w/ 10% tip => $132
    dinner $120 w/10% tip => $132
    dinner $120 w/o 10% tip => $120
    w = 8 => 8
    w/2 => 4
    """)
}

test "a line is the same with w/ and w/o as with the words in full" {
  (short, full) = each(("w/ ", "with "), ("W/", "with "), ("w/o ", "without "))
  start = each("$120", "sofa", "3 nights at $40", "van", "2 rooms")
  for rest in ["10% tip", "10% off", "tax", "2 beds", "$5 fee", "a view", "a view $5", "3 days"] {
    note = "sofa: $120\ntax: 8%\n{start} _{rest}"
    expect (rest, last_answer(note.replace("_", short)))
      == (rest, last_answer(note.replace("_", full)))
  }
}
