import ../../helpers { expect_answers, last_answer }

test "a difference isn't converted as a temperature" {
  expect_answers("""
    68°F - 50°F in celsius => broken
    68°F - 50°F => 18°F
    68°F in celsius => 20°C
    """)
}

test "however a difference is written, it isn't turned into the other scale" {
  (scale, own, other) = each(("°F", "fahrenheit", "°C"), (" C", "°C", "fahrenheit"))
  names = "high = 68{scale}\nlow = 50{scale}\n"
  for gap in [
    "68U - 50U", "high - low", "high less 50U", "low off high", "(68U - low)", "(high - low) / 2",
    "2 * (high - low)", "high - low rounded", "high - low + 1U", "high + -50U",
    "total - low", "high - total", "(high - 10%) - low",
  ] {
    line = gap.replace("U", scale)
    plain = last_answer(names + line)
    expect plain != "broken" and last_answer("{names}{line} in {own}") == plain

    for conversion in ["_ in IT", "_ to IT", "(_) IT", "(_ as IT) * 2"] {
      converted = conversion.replace("_", line).replace("IT", other)
      expect (converted, last_answer(names + converted)) == (converted, "broken")
    }
  }
}

test last_answer {
  "(68°F in celsius) - (50°F in celsius)" => "10°C"
  "-40°F in celsius"                      => "-40°C"
  "-50°F + 10°F in celsius"               => "-40°C"
  "50°F + 18°F in celsius"                => "20°C"
  "100°F - 32% in celsius"                => "20°C"
  "(100 - 32) F in celsius"               => "20°C"
  "68°F in celsius - 5°C"                 => "15°C"
  "(68°F - 50°F) per hour"                => "18°F/hour"
}
