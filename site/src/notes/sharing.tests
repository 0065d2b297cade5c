import test_tabs { BrowserTab, css, open_tab }
import ../helpers { margin, open_with, quoted_move }

with test_tabs

fn choose_file(tab: BrowserTab, name: Str, contents: [u8]) {
  tab.add_file(name, "text/plain", contents)
  tab.type(css("input[type=file]"), name)
}

test "a note is copied with its answers, and that copy still works as a note" {
  tab = open_with("tea: $3\ntea * 2")
  tab.click("More")
  tab.click("Copy with answers")
  expect tab.copied() == "tea: $3  // $3\ntea * 2  // $6"
  tab.type("Note", tab.copied() else "")
  expect margin(tab) == ["$3", "$6"]
}

test "a range is copied with both of its ends" {
  set_time_limit(120s)
  tab = open_with(quoted_move)
  tab.click("More")
  tab.click("Copy with answers")
  expect (tab.copied() else "").lines()[10].words().list() == ["grand", "total", "//", "$616–$856"]
}

test "a note is downloaded as it was typed" {
  tab = open_with("# Tea\n2 at €3 each")
  tab.click("More")
  tab.click("Download as text")
  expect tab.downloads() is [file]
    and file.name == "Tea.txt"
    and file.text() == "# Tea\n2 at €3 each"
}

test "a text file opens as a new note" {
  tab = open_tab("/")
  choose_file(tab, "tea.txt", "# Tea\r\n2 at €3 each".bytes)
  expect margin(tab) == ["", "€6"]
    and tab.texts(css("aside li"))[..2] == ["Tea", "Moving to Portland"]
}

test "a file that isn't text, or is far too long, is refused" {
  tab = open_tab("/")
  choose_file(tab, "photo.txt", [0xff, 0xd8, 0xff])
  expect tab.is_visible("That isn’t a text file.")
  choose_file(tab, "book.txt", "x".repeat(max_file_bytes + 1).bytes)
  expect tab.is_visible("That file is too long for a note.") and tab.count(css("aside li")) == 3
}
