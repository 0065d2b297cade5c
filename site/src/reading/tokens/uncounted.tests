import ../../helpers { answers, quoted_move }
import ../../notes/examples
import ../../sheet/sheet { calculate }
import ../line { Line }

fn line_of(text: Str) -> Line { calculate(text)[0].line }

fn stretches(text: Str) -> List<Text> {
  line_of(text).highlights.map(
    highlight => "{highlight.role.name} {text[highlight.span.start..highlight.span.end].trim()}"
  )
}

test "the mark is two words in round brackets, in any case and anywhere in the line" {
  mark = each("(not counted)", "(Not Counted)", "(NOT COUNTED)", "( not  counted )")
  for place in [
    "_ van: $5", "van _: $5", "van:_$5", "van: $5_", "van: $5 _ // dear", "_ van: $5 _",
  ] {
    line = line_of(place.replace("_", mark))
    expect line.is_uncounted and line.name == "van" and line.content == line_of("$5").content
  }
}

test "in a comment or a heading, or written any other way, it's only words" {
  text = each(
    "# Extras (not counted)",
    "piano $200 // (not counted)",
    "piano $200 (not // counted)",
    "tape $5 not counted",
    "tape $5 [not counted]",
    "tape $5 (not counted",
    "tape $5 (not counted yet)",
    "tape $5 (not discounted)",
    "tape $5 (notcounted)",
  )
  expect not line_of(text).is_uncounted
  expect line_of(text).highlights.all(highlight => highlight.role != :uncounted)
}

expect line_of("box (not counted) price: $2").name == "box price"
expect line_of("(not counted) # Extras").content == :heading
expect not line_of("(not counted) # Extras").is_uncounted

test stretches {
  "€5 (not counted) + €6 // so"       => [
    "amount €5",
    "uncounted (not counted)",
    "operator +",
    "amount €6",
    "comment // so",
  ]
  "box (not counted) price: $2"       => [
    "label box",
    "uncounted (not counted)",
    "label price",
    "amount $2",
  ]
  "3 (not counted)(not counted) days" => [
    "amount 3",
    "uncounted (not counted)",
    "uncounted (not counted)",
    "amount days",
  ]
}

test "wherever the mark is put, its line has the answer and the name that it had" {
  set_time_limit(120s)
  odd = "- 2(3 + 4)\n= $80\n-$56 to $184\n$50 off\ncall 555-1234\n5'10\" in cm\nTotal:\n$4 +"
  lines = each(odd, quoted_move, examples.trip).lines()
  (rows, due) = (calculate(lines.join("\n")), answers(lines.join("\n")))
  for number, text in lines {
    if rows[number].line.content == :heading or text.contains("//") { continue }

    for at in 0..=text.size {
      head = text.first_bytes(at)
      marked = "{head}(not counted){text[head.size..]}"
      note = (lines[..number] + [marked]).join("\n")
      line = calculate(note)[number].line
      expect (marked, answers(note)[number], line.name)
        == (marked, due[number], rows[number].line.name)
      expect line.is_uncounted and line.text == marked
    }
  }
}
