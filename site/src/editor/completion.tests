import ../reading/lines { names_after }

fn offers(before: Str, after: Str = "") -> List<Offer> {
  offers_for(before, after, names_after("Sales tax = 8%\ntape: $4\ntape gun: $9\ncafé: $3"))
}

fn offered(before: Str, after: Str = "") -> List<Text> {
  offers(before, after: after).map(offer => offer.name.text)
}

expect offered("2 * ta") == ["tape gun", "tape", "Sales tax"]
expect offered("2 * sales t")[0] == "Sales tax" and offers("2 * sales t")[0].typed_size == 7
expect offers_for("1 + s", "", names_after("sales: 1\nmy share: 2"))[0].name.text == "sales"
expect offers_for("2 * one wa", "", names_after("one way: 420 miles"))[0].typed_size == 6
expect offered("€5 + CAF") == ["café"]
expect offered("2 * tape") == ["tape gun"] and not offers("2 * tape")[0].is_expected
expect offers("2 * s")[0].is_expected and not offers("- sa")[0].is_expected

test "nothing is offered where a name isn't being typed" {
  expect offered(each("", "ta ", "t", "5 ta", "# ta", "5 // ta", "sales tax", "pe")).is_empty()
  expect offered("ta", after: "ble").is_empty()
}
