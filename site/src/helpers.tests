import test_tabs { BrowserTab, css, open_tab }

pub fn open_with(note: Str) -> BrowserTab {
  tab = open_tab("/")
  tab.type("Note", note)
  tab
}

// What the margin shows beside each line.
pub fn margin(tab: BrowserTab) -> List<Text> { tab.texts(css(".line .result")) }
