fn texts(line: Str) -> List<Text> { tokenize(line).map(token => token.text) }

fn numbers(line: Str) -> List<Text> {
  tokenize(line).filter(token => token.kind == :number).map(token => token.text)
}

expect texts("Truck, $1,200.50+8%.") == ["truck", ",", "$", "1,200.50", "+", "8", "%", "."]
expect texts("Zoë’s move-in\u{a0}day 🚚") == ["zoë’s", "move-in", "day", "🚚"]
expect texts("3x4 5km 20°C 9m²") == ["3", "x", "4", "5", "km", "20", "°c", "9", "m²"]
expect texts("_ box_count") == ["_", "box_count"]
expect numbers("100-20-5 8/2/2 .5") == ["100", "20", "5", "8", "2", "2", ".5"]
expect numbers("10:30am 2027-01-08 1/8/2027 555-123-4567 3rd 9am B52 26-foot").is_empty()

test "the tokens of any text are in order, and leave out only spaces" (line: Text) {
  var end: Size = 0
  for token in tokenize(line) {
    expect end <= token.span.start < token.span.end
    expect unicode.trim(line[end..token.span.start]).is_empty()
    end = token.span.end
  }

  expect unicode.trim(line[end..]).is_empty()
}
