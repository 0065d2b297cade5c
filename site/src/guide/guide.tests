import test_tabs { css, open_tab }

test "each example in the guide has the right answer" with test_tabs {
  tab = open_tab("/")
  tab.click("Guide")
  expect tab.texts(css("dialog samp")) == [
    "$120", "$18", "30", "$1,800/month", "$3,600", "$21,600/year", "$24", "$51", "25%", "$200–$350",
    "$270–$360", "$40–$60", "$510–$770", "177.8 cm", "3 hours", "$55", "$120", "$60", "$79/night",
    "$900/month", "$6.50", "$3.50", "$10", "$2", "$12", "$3", "45 min", "$12", "$15", "0.75 hours",
    "$1,000", "$900", "$650", "$650", "$350",
  ]
  expect tab.texts(css("dialog .uncounted samp")) == ["$1,000", "$900"]

  tab.press("escape")
  expect tab.count(css("dialog")) == 0
}
