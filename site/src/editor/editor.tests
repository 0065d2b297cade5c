import test_tabs { BrowserTab, css, wait }
import ../helpers { budgeted_move, margin, open_with, quoted_move }

with test_tabs

const move = """
  rate = $40 a day
  truck hire at rate for 3 days
  a drive of 420 miles
  some tape, about $4.50
  subtotal
  total
  """

fn answer(line: Int) -> Text { css(".line:nth-child({line}) button") }

fn lines_in(tab: BrowserTab, part: Str) -> List<Text> {
  tab.texts(css("[data-part={part}] .line-number"))
}

fn working(tab: BrowserTab) -> List<Text> { tab.texts(css(".working :is(.place, p)")) }

test "pointing at an answer lights up what fed it, until the pointer leaves" {
  tab = open_with(move)
  tab.hover(answer(6))
  expect lines_in(tab, "source") == ["2", "4"]
  expect lines_in(tab, "indirect_source") == ["1"]
  expect lines_in(tab, "left_out") == ["3"]
  expect tab.count(css(".threaded")) == 6
  expect tab.texts(css(".skips")) == ["skips 2 lines", "skips 2 lines"]
  expect working(tab)
    == ["Line 6", "total = $124.50", "From lines 2 and 4. Skips lines 1 and 3 (other units)."]

  tab.hover("Note")
  expect lines_in(tab, "bystander").size == 6
}

test "pointing at an answer picks out the words that were ignored" {
  tab = open_with(move)
  tab.hover(answer(2))
  expect tab.texts(css("[data-part=answer] [data-role=ignored]")).filter(text => text != "")
    == ["truck hire at"]
  expect working(tab) == ["Line 2", "rate for 3 days = $120", "From line 1."]
}

test "“one way” dims with the ignored words" {
  tab = open_with("420 miles one way at 10 mpg at $3.80 a gallon")
  tab.hover(answer(1))
  expect margin(tab) == ["$159.60"]
  expect tab.texts(css("[data-part=answer] [data-role=ignored]")).filter(text => text != "")
    == ["one way"]
}

test "a size dims with the ignored words, and a doubtful one says what to write" {
  set_time_limit(120s)
  tab = open_with("26 ft truck at $40 a day for 3 days\n55 inch TV at $400")
  expect margin(tab) == ["$120", "size or quantity?"]
  tab.hover(answer(1))
  expect tab.texts(css("[data-part=answer] [data-role=ignored]")).filter(text => text != "")
    == ["26 ft truck at"]
  expect working(tab) == ["Line 1", "$40/day for 3 days = $120", ""]
  tab.hover(answer(2))
  expect ["“55 inch TV $400”", "“30 ft of rope at $2”"].all(way => working(tab)[1].contains(way))
}

test "a line that would drop a count shows both ways out" {
  tab = open_with("2 movers, 4 hours at $35 an hour\ntotal")
  expect margin(tab) == ["each or all?", "needs line 1"]
  tab.hover(answer(1))
  for way in ["“2 movers x 4 hours at $35 an hour”", "“2 movers: 4 hours at $120 an hour”"] {
    expect working(tab)[1].contains(way)
  }
}

test "a total says in the margin that it passed over the typed ones" {
  tab = open_with(
    "hire $120\nfuel $80\ntruck total: $200\nboxes $40\ntotal so far $240\nhotel $258 total\ntotal"
  )
  tab.hover(answer(7))
  expect margin(tab)[6] == "$498" and tab.texts(css(".skips")) == ["skips 2 lines"]
  expect working(tab)[2] == "From lines 1, 2, 4 and 6. Skips lines 3 and 5 (totaled by hand)."
}

test "a bill in ordinary wordings has the right total, and a deduction's word isn't dimmed" {
  tab = open_with("""
    truck (U-Haul) - $120
    Jan 3-5 hotel - $270
    sofa $800 with tax at 8%
    less the $200 deposit
    days = 2
    total
    total / days
    """)
  expect margin(tab) == ["$120", "$270", "$864", "-$200", "2", "$1,054", "$527"]
  tab.hover(answer(4))
  expect tab.texts(css("[data-part=answer] [data-role=ignored]")).filter(text => text != "")
    == ["the", "deposit"]
  expect working(tab) == ["Line 4", "−$200 = -$200", ""]
}

test "an unknown currency and an unjoined tax say what's wrong, and hold up the total" {
  tab = open_with("hotel HK$900\nsofa $800, tax at 8%\nvan $120\ntotal")
  expect margin(tab) == ["unknown currency", "add or not?", "$120", "needs line 1"]
  tab.hover(answer(1))
  expect working(tab)[1].contains("The currency “HK$” is unknown")
}

test "a total says in the margin that it skipped a discount" {
  tab = open_with("sofa $1000\nsubtotal\ndiscount: 10% of subtotal\nsubtotal - discount\ntotal")
  tab.hover(answer(5))
  expect margin(tab)[4] == "$900" and tab.texts(css(".skips")) == ["skips 1 line"]
  expect working(tab)[2] == "From line 4. Skips line 3 (discount taken off)."
}

test "a total gives both figures of a typed subtotal, and has its answer once they match" {
  rest = "lamp $200\nsubtotal: $1000\nsubtotal + 8%\n$50 off\ntotal"
  tab = open_with("sofa $850\n{rest}")
  tab.hover(answer(6))
  expect margin(tab) == ["$850", "$200", "$1,000", "$1,080", "-$50", "totals differ"]
  expect working(tab)[1]
    == "Line 4 builds on line 3, which says $1,000, but its lines come to $1,050."
  tab.type("Note", "sofa $800\n{rest}")
  expect margin(tab)[5] == "$1,030"
}

test "the margin shows which dollars an amount is in, and why a line has no answer" {
  tab = open_with("""
    hotel $50 CAD
    sofa: A$800
    sofa + 8%
    sofa + 10%
    total in AUD
    coupon: $50 off
    less coupon
    3 nights for 2 people at $90 a night
    68°F - 50°F in celsius
    """)
  expect margin(tab) == [
    "C$50", "A$800", "A$864", "A$880", "counts twice", "-$50", "already negative",
    "multiply or not?", "can’t convert",
  ]
}

test "a total lights up the costs that were built on a total of miles, and skips only the miles" {
  tab = open_with("""
    hire $120
    total distance = 420 miles
    fuel: total distance at 10 mpg at $3.80 a gallon
    mileage: total distance at $0.99 a mile
    total
    """)
  tab.hover(answer(5))
  expect margin(tab)[4] == "$695.40" and tab.texts(css(".skips")) == ["skips 1 line"]
  expect lines_in(tab, "source") == ["1", "3", "4"]
  expect working(tab)[2] == "From lines 1, 3 and 4. Skips line 2 (other units)."
}

test "the keyboard can point too, until Escape or an edit" {
  set_time_limit(120s)
  tab = open_with(move)
  tab.focus(answer(2))
  expect lines_in(tab, "source") == ["1"]
  if each(true, false) { tab.press("escape") } else { tab.type("Note", "5") }
  expect lines_in(tab, "source").is_empty() and lines_in(tab, "answer").is_empty()
}

test "a clicked answer stays lit, and can be copied" {
  tab = open_with(move)
  tab.click(answer(2))
  tab.click("Copy the answer")
  expect tab.copied() == "$120" and lines_in(tab, "source") == ["1"]
}

test "a broken line says why, and its mend brings the answers back" {
  tab = open_with("a = 5 miles + 3 hours\na * 2\n2 + 2")
  expect margin(tab) == ["mixed units", "needs line 1", "4"]
  tab.hover(answer(1))
  expect working(tab) == ["Line 1", "Can’t add or subtract miles and hours."]
  tab.type("Note", "a = 5 miles + 3 miles\na * 2\n2 + 2")
  expect margin(tab) == ["8 mi", "16 mi", "4"]
}

test "the working follows the caret" {
  tab = open_with("€€€€ 1 + 1\n2 / 3\nend")
  tab.press("up")
  wait(100ms)
  expect working(tab) == ["Line 2", "2 ÷ 3 ≈ 0.6667", ""]
}

test "a long line or a long answer doesn't push the page sideways or the lines out of step" {
  tab = open_with("9^19 miles\n1\n{"x".repeat(200)} $5")
  tab.resize(360, 700)
  [long, short, wrapped] = tab.bounding_boxes(css(".line")) else panic("there are three lines")
  expect long.height == short.height and wrapped.height > short.height
  expect not tab.overflows_horizontally(css("html"))
}

test "pointing treats a range as one amount, and dims neither of its ends" {
  set_time_limit(120s)
  tab = open_with(quoted_move)
  tab.hover(answer(7))
  expect lines_in(tab, "source") == ["6"]
  expect tab.texts(css("[data-part=answer] [data-role=amount]")) == ["10-15%"]
  expect tab.texts(css("[data-part=answer] [data-role=ignored]")).filter(text => text != "")
    == [":"]
  expect working(tab) == ["Line 7", "10–15% of loading = $27–$54", "From line 6."]
  expect margin(tab)[9..] == ["$349–$486", "$616–$856", "$308–$428", "-$56 to $184"]
}

test "a range that can't be worked out says why" {
  tab = open_with("3 miles to 4 hours\n$100 / (0 to 2)\n2 ^ (2 to 3)")
  expect margin(tab) == ["mixed units", "divides by 0", "odd power"]
  tab.hover(answer(1))
  expect working(tab)[1] == "A range can’t go from miles to hours."
}

test "both ends of a long range are whole, and within their own line's margin" {
  set_time_limit(120s)
  tab = open_with("""
    movers $12,400.50 to $16,900.75
    5-10 miles in km
    total
    $800 - total
    total / 7
    """)
  tab.resize(each(360, 1200), 700)
  expect margin(tab)[0] == "$12,400.50–$16,900.75"
  for line in 1..=5 {
    row = ".line:nth-child({line})"
    (room, ends) =
      (tab.bounding_box(css("{row} .margin")), tab.bounding_boxes(css("{row} .range span")))
    expect ends.size == 2 and not tab.overflows_horizontally(css("{row} .range"))
    for end in ends {
      expect room.x <= end.x and end.x + end.width <= room.x + room.width
      expect room.y <= end.y and end.y + end.height <= room.y + room.height and end.height >= 10
    }
  }
}

test "a marked line's answer is set apart, and is lit only by the lines that name it" {
  set_time_limit(120s)
  tab = open_with(budgeted_move)
  tab.resize(each(360, 1200), 700)
  expect tab.texts(css(".uncounted .figure")) == ["$3,000"] and tab.count(css(".skips")) == 0
  expect not tab.overflows_horizontally(css("html"))

  tab.hover(answer(2))
  expect tab.texts(css("[data-part=answer] [data-role=uncounted]")) == ["(not counted)"]
  expect tab.texts(css("[data-part=answer] [data-role=ignored]")).filter(text => text != "")
    == [":"]
  expect working(tab) == ["Line 2", "$3,000", "Totals don’t count this line."]

  tab.hover(answer(10))
  expect lines_in(tab, "source") == ["4", "5", "8"] and lines_in(tab, "bystander").has("2")
  tab.hover(answer(11))
  expect lines_in(tab, "source") == ["2", "10"]
}
