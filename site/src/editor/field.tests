import test_tabs { BrowserTab, css, wait }
import ../helpers { margin, open_with }
import ../reading/tokens/tokens { tokenize }

with test_tabs

const names = "café rent = €900\nrental van: €120\n"

fn offered(tab: BrowserTab) -> List<Text> { tab.texts(css(".suggestion b")) }

test "names are offered with their answers, and Tab, Enter or a click takes one" {
  set_time_limit(120s)
  tab = open_with("{names}2 * re")
  expect offered(tab) == ["rental van", "café rent"]
  expect tab.texts(css(".suggestion small")) == ["€120", "€900"]

  way = each("tab", "enter", "click")
  if way == "click" { tab.click(css(".suggestion b", text: "rental van")) } else { tab.press(way) }
  expect tab.value("Note") == "{names}2 * rental van" and margin(tab)[2] == "€240"
  expect offered(tab).is_empty() and tab.is_focused("Note")
}

test "a name is completed in the middle of a line, and typing goes on after it" {
  tab = open_with("{names}c*2")
  for key in ["left", "left", "a", "tab", "/", "3"] { tab.press(key) }
  expect tab.value("Note") == "{names}café rent/3*2" and margin(tab)[2] == "€600"
}

test "Undo takes a completion back" {
  tab = open_with("{names}2 * ca")
  tab.press("tab")
  tab.press("ctrl+z")
  expect tab.value("Note") == "{names}2 * ca"
}

test "in prose, Enter begins a new line unless a name was chosen with the arrows" {
  tab = open_with("{names}ask about the rent")
  expect offered(tab).size == 2
  tab.press("enter")
  expect tab.value("Note") == "{names}ask about the rent\n"

  tab.type("Note", "{names}half the rent")
  tab.press("down")
  tab.press("enter")
  expect tab.value("Note") == "{names}half the café rent" and margin(tab)[2] == "€450"
}

test "Escape or moving the caret closes the list" {
  set_time_limit(120s)
  tab = open_with("{names}ca + re")
  expect offered(tab).size == 2
  tab.press(each("escape", "home", "shift+left"))
  wait(100ms)
  expect offered(tab).is_empty() and tab.value("Note") == "{names}ca + re"
}

test "the list hangs just under the line that's being typed" {
  tab = open_with("{names}2 * re")
  (line, list) =
    (tab.bounding_box(css(".line:nth-child(3)")), tab.bounding_box(css("[role=listbox]")))
  expect (list.y - (line.y + line.height)).abs() < 12.0
}

test "a click lands on the line that's drawn there, even below lines that wrap" {
  set_time_limit(120s)
  tab = open_with("")
  tab.resize(each(360, 1200), 1600)
  wrapping =
    "# Wide WAVY headings\n{"fifty-five offices at €1.50 each,  ".repeat(5)}\n\t{"w".repeat(70)}\n"
  tab.paste("Note", "{wrapping.repeat(3)}7\n1\n1")

  (line, field) = (tab.bounding_box(css(".line:nth-child(10)")), tab.bounding_box("Note"))
  tab.point_at("Note", 100.0, line.y - field.y + line.height / 2.0)
  tab.pointer_down()
  tab.pointer_up()
  tab.press("0")
  expect margin(tab)[9..] == ["70", "1", "1"]
}

test "Enter leaves a finished line alone, though its last word is in a name" {
  set_time_limit(120s)
  note = each("# Truck\n$100\ntotal\n# Rest\n$5\n$500 - total", "Day 1: $20\ntruck $40/day")
  tab = open_with(note)
  expect offered(tab).size == 1
  tab.press("enter")
  expect tab.value("Note") == "{note}\n"
}

// Each ends in a word that isn't a name: a total, a unit, a thing, a remark or prose.
const finished_lines: List<Text> = [
  "$9 - total", "2 * subtotal", "left = total", "$35/hour", "60 km/h", "$3/box", "$40 - paid",
  "($9 + $1)/day", "ask about van/truck",
]

test "whatever names there are, Enter never changes a line that can be read" {
  set_time_limit(120s)
  form = each("_ fee", "my _", "_s")
  tab = open_with("")
  for line in finished_lines {
    word = tokenize(line).last()?.text else panic("a line has a word")
    note = "{form.replace("_", word)}: 2 * 3\n$1\n{line}"
    tab.type("Note", note)
    expect offered(tab).size == 1
    tab.press("enter")
    expect tab.value("Note") == "{note}\n"
  }
}
