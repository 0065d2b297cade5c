import ../../helpers { expect_answers, last_answer }

test "a quote straight after a number is feet or inches" {
  expect_answers("""
    5'10" in cm => 177.8 cm
    80” in cm => 203.2 cm
    26' truck at $40 a day for 3 days => $120
    55" TV box $22 => $22
    5'-10" in cm => 177.8 cm
    “ Flat 4” => 4
    “a 55” TV” at $400 => broken
    """)
}

test "a line with quotes has the answer that it has with their units spelled out" {
  line = each(
    "6FT in cm",
    "5FT10IN in cm",
    "5FT 10½IN + 2IN",
    "3/4IN in mm",
    "5FTx8FT in sq ft",
    "(80IN) / 2",
    "30FT of rope at $2",
    "55IN TV at $400",
    "10FT x 10FT unit at $89 a month",
  )
  remark = each(
    "",
    "Sam's ",
    "the movers’ ",
    `"big" `,
    "‘No. 4’ ",
    `“it's Flat 4” `,
    "'til Friday ",
    "'90s ",
  )
  quoted = line.replace("FT", each("'", "’", "′")).replace("IN", each(`"`, "”", "\u{2033}", "''"))
  expect last_answer(remark + quoted)
    == last_answer(line.replace("FT", " feet ").replace("IN", " inches "))
}

test "a quote that closes a quotation or is within a word isn't a unit" {
  (open, close) = each(("'", "'"), ("‘", "’"), (`"`, `"`), ("“", "”"))
  quoted = each("4", "Flat 4", "Sam's flat 4")
  expect last_answer("{each("", "see ", "see (")}{open}{quoted}{close}") == "4"
  expect last_answer("the 80{each("'", "’")}s") == "80"
}
