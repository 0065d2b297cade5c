import test_tabs { css, open_tab }
import ./helpers { margin, open_with }

with test_tabs

test "a first visit shows the cost of a move" {
  expect open_tab("/").texts(css(".line .figure")) == [
    "420 mi", "8%", "7 hours", "$120", "$159.60", "$280", "$559.60", "$44.40", "$30.60", "$75",
    "$6", "$81", "$640.60", "$320.30",
  ]
}

test "each answer is beside its line, and follows an edit" {
  tab = open_with("# Van\nrate = $40 a day\n\nhire it at rate for 3 days")
  expect margin(tab) == ["", "$40/day", "", "$120"]
  tab.type("Note", "rate = $45.50 a day\nhire it at rate for 3 days")
  expect margin(tab) == ["$45.50/day", "$136.50"]
  tab.type("Note", "")
  expect margin(tab) == [""]
}
