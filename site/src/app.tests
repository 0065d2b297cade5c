import test_tabs { css, open_tab }
import ./helpers { margin, open_with }
import ./notes/examples

with test_tabs

test "a first visit shows the cost of a move" {
  expect open_tab("/").texts(css(".line .figure")) == [
    "$1,500", "420 mi", "8%", "7 hours", "$120", "$159.60–$199.50", "$210–$280", "$200–$350",
    "$689.60–$949.50", "$44.40", "$30.60", "$75", "$6", "$81", "$770.60–$1,030.50",
    "$385.30–$515.25", "$469.50–$729.40",
  ]
}

test "the bill in README.md runs as it's shown there" {
  tab = open_tab("/")
  tab.click("New note")
  tab.type(
    "Note",
    """
      # Truck
      distance = 420 miles
      truck hire at 40 dollars a day for 3 days
      fuel: distance at 10 mpg at $3.80 a gallon
      less the $20 coupon
      total
      """,
  )
  expect margin(tab) == ["", "420 mi", "$120", "$159.60", "-$20", "$259.60"]
  expect tab.texts(css(".skips")) == ["skips 1 line"]
  expect tab.count(css(".line:last-child .skips")) == 1
}

test "each answer is beside its line, and follows an edit" {
  tab = open_with("# Van\nrate = $40 a day\n\nhire it at rate for 3 days")
  expect margin(tab) == ["", "$40/day", "", "$120"]
  tab.type("Note", "rate = $45.50 a day\nhire it at rate for 3 days")
  expect margin(tab) == ["$45.50/day", "$136.50"]
  tab.type("Note", "")
  expect margin(tab) == [""]
}

test "a note of 500 lines follows a key" {
  set_time_limit(120s)
  tab = open_with("")
  tab.paste("Note", "{examples.moving.repeat(22)}grand total + $")
  tab.press("1")
  tab.press("0")
  expect margin(tab).last() == "$16,963.20–$22,681"
}

test "the longest lines and the largest numbers don't stop the page" {
  set_time_limit(120s)
  lines = [
    "1 + ".repeat(249) + "1",
    "1^".repeat(249) + "1",
    "(".repeat(249) + "2" + ")".repeat(249),
    "$1,000 * (1 + 6% / 12)^360",
    "9^9^9",
    "9".repeat(4000),
    "word ".repeat(2000) + ": 5",
    "word ".repeat(2000),
  ]

  tab = open_with("")
  tab.paste("Note", lines.join("\n"))
  expect margin(tab) == ["250", "1", "2", "≈ $6,022.58", "too large", "too large", "5", ""]
}

test "random clicks and typing never stop the page" {
  set_time_limit(120s)
  open_tab("/").run_random_steps(40)
}
