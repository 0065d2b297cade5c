// A note as plain text, with its answers.
import unicode
import ../amounts/writing { amount_text }
import ../sheet/sheet { calculate }

// The answers are written as comments, so the text still works if it's pasted into another note.
pub fn with_answers(note: Str) -> Text {
  rows = calculate(note)
  widths =
    rows.filter(row => row.outcome is :answered(_)).map(row => unicode.display_width(row.line.text))
  widest = widths.max() else 0

  lines = rows.map(row => {
    :answered(answer) = row.outcome else return row.line.text
    padding = " ".repeat(widest - unicode.display_width(row.line.text))
    "{row.line.text}{padding}  // {amount_text(answer.quantity)}"
  })

  lines.join("\n")
}

expect with_answers("# A long heading\ntea: €3\ntotal")
  == "# A long heading\ntea: €3  // €3\ntotal    // €3"
