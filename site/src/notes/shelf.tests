import test_tabs { BrowserTab, css, open_tab, wait }
import ../helpers { margin, open_with }

with test_tabs

const example_titles: List<Text> = [
  "Moving to Portland",
  "A weekend in Lisbon",
  "Painting the bedroom",
]

fn titles(tab: BrowserTab) -> List<Text> { tab.texts(css("aside li")) }
fn choose(tab: BrowserTab, title: Str) { tab.click(css("aside li button", text: title)) }

fn delete_open_note(tab: BrowserTab) {
  tab.click("More")
  tab.click("Delete this note")
}

test "a new note is ready to type in, and is still open after a reload" {
  set_time_limit(120s)
  tab = open_tab("/")
  tab.click("New note")
  expect tab.is_focused("Note") and tab.value("Note") == ""
  tab.type("Note", "# Party\n6 at $2.50 each")
  tab.reload()
  expect titles(tab) == ["Party"] + example_titles and margin(tab) == ["", "$15"]
  expect tab.title() == "Party · Margin"
}

test "the other examples work out, and the last one opened is remembered" {
  set_time_limit(120s)
  tab = open_tab("/")
  choose(tab, "A weekend in Lisbon")
  expect tab.texts(css(".figure")) == [
    "$1.10/€", "4", "€510", "€105.60", "€33.60", "€649.20", "$714.12", "$1,648", "$2,362.12",
    "$590.53",
  ]

  choose(tab, "Painting the bedroom")
  tab.reload()
  expect tab.texts(css(".figure")) == [
    "8.5 ft", "442 ft²", "375.7 ft²", "≈ 34.9 m²", "3 gal", "≈ 5.01 hours", "$115.50", "$18",
    "$12.60", "$146.10",
  ]
}

test "Undo puts a deleted note back where it was" {
  tab = open_tab("/")
  choose(tab, "A weekend in Lisbon")
  text = tab.value("Note")
  delete_open_note(tab)
  expect titles(tab) == ["Moving to Portland", "Painting the bedroom"]
  tab.click("Undo")
  expect titles(tab) == example_titles and tab.value("Note") == text
}

test "with every note deleted, there's still a page to write on" {
  set_time_limit(120s)
  tab = open_tab("/")
  for _ in 0..4 { delete_open_note(tab) }
  expect titles(tab).is_empty() and tab.value("Note") == ""
  tab.type("Note", "2 + 2")
  tab.reload()
  expect titles(tab) == ["2 + 2"] and margin(tab) == ["4"]
}

test "two tabs can each write in a note without losing the other's" {
  set_time_limit(120s)
  (first, second) = (open_tab("/"), open_tab("/"))
  second.click("New note")
  first.type("Note", "one")
  second.type("Note", "two")
  first.type("Note", "one more")
  wait(1s)
  expect titles(first)[..2] == ["two", "one more"] and titles(second) == titles(first)
}

test "another tab can shorten the note while an answer is pointed at" {
  set_time_limit(120s)
  first = open_with("a = 1\n\na + 1")
  first.click(css(".line:nth-child(3) button"))
  open_tab("/").type("Note", "€7")
  wait(1s)
  expect margin(first) == ["€7"] and first.texts(css(".reading")) == ["€7"]
}

test "if storage is full, the person is told and keeps what they typed" {
  tab = open_tab("/")
  tab.set_storage_full(true)
  tab.type("Note", "2 + 3")
  expect margin(tab) == ["5"] and tab.has_text(css("[role=alert]:not(:empty)"), "save")
}

test "on a phone, the notes are in a drawer" {
  tab = open_tab("/")
  tab.resize(390, 800)
  tab.click("All notes")
  tab.click(css("dialog li button", text: "A weekend in Lisbon"))
  expect tab.count(css("dialog")) == 0 and tab.texts(css("h1")) == ["A weekend in Lisbon"]
  expect not tab.overflows_horizontally(css("html"))
}

test "a note opens at its top" {
  tab = open_tab("/")
  tab.resize(1100, 400)
  tab.click(css(".line:nth-child(24) button"))
  expect tab.bounding_box(css(".line:first-child")).y < 0.0
  choose(tab, "A weekend in Lisbon")
  expect tab.bounding_box(css(".line:first-child")).y > 50.0
}
