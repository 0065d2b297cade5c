import ../pieces/meanings { pieces_of }
import ../tokens/tokens { tokenize }

fn parsed(line: Str, scope: Scope = Scope()) -> Formula {
  parse(pieces_of(tokenize(line), scope), scope)
}

fn in_brackets(formula: Formula) -> Text {
  match formula {
    :operation(left, operator, right) =>
      "({in_brackets(left)} {operator.text} {in_brackets(right)})"
    :changed(inner, _) => "[{in_brackets(inner)}]"
    else => formula.text()
  }
}

expect in_brackets(parsed("1 + 2 * 3 - 4")) == "((1 + (2 × 3)) − 4)"
expect in_brackets(parsed("8 / 4 / 2")) == "((8 ÷ 4) ÷ 2)"
expect in_brackets(parsed("5 * 2 ^ 3 ^ 2")) == "(5 × (2 ^ (3 ^ 2)))"
expect in_brackets(parsed("$90 + 10% split 3")) == "(($90 + 10%) split between 3)"
expect in_brackets(parsed("1 km + 2 km in miles + 1 mile")) == "([(1 km + 2 km)] + 1 mi)"

test "a subtotal inside a calculation is the subtotal line above" {
  var scope = Scope()
  scope.note_total(:subtotal, 4)
  expect parsed("subtotal", scope: scope) is :total(total) and total.first_line == 5
  expect parsed("8% of subtotal", scope: scope) is :operation(_, :of, :name(4, _))
}
