import test_tabs { BrowserTab, css, open_tab }
import ./amounts/writing { amount_text }
import ./sheet/sheet { Row, calculate }

pub fn open_with(note: Str) -> BrowserTab {
  tab = open_tab("/")
  tab.type("Note", note)
  tab
}

// What the margin shows beside each line.
pub fn margin(tab: BrowserTab) -> List<Text> { tab.texts(css(".line .result")) }

pub const quoted_move = """
  # Truck
  truck hire at 40 dollars a day for 3-4 days
  fuel: 420 miles at 8-10 mpg at $3.50 to $4 a gallon
  total
  # Movers
  loading: 2 movers x 3 to 4 hours at $45 an hour
  tip: 10-15% of loading
  20-30 boxes at $2 each
  tape $12
  total
  grand total
  grand total / 2
  $800 - grand total
  """

pub const budgeted_move = """
  # Move
  budget: $3000 (not counted)
  # Truck
  van at $40 a day for 3 days
  fuel $150-$200
  total
  # Movers
  movers $500
  total
  grand total
  budget - grand total
  """

// Each line is followed by "=>" and its answer, or by nothing if it has no calculation.
pub fn expect_answers(annotated: Str) {
  note = annotated.lines().map(line => line.cut_text("=>").0.trim()).join("\n")
  for number, row in calculate(note) {
    shown = if row.outcome == :blank {
      row.line.text
    } else {
      "{row.line.text} => {answer_of(row)}"
    }

    expect shown == annotated.lines()[number]
  }
}

pub fn last_answer(note: Str) -> Text {
  answer_of(calculate(note).last() else panic("a note has a line"))
}

// Spells out a note that's written on one line. A semicolon parts its lines, and NC is short for
// "(not counted)".
pub fn note_of(lines: Str) -> Text { lines.replace("; ", "\n").replace("NC", "(not counted)") }

pub fn ending(lines: Str) -> Text { last_answer(note_of(lines)) }

pub fn answers(note: Str) -> List<Text> { calculate(note).map(answer_of) }

pub fn answer_of(row: Row) -> Text {
  match row.outcome {
    :blank => ""
    :answered(answer) => amount_text(answer.quantity)
    :broken(_) => "broken"
    :waiting(_) => "waiting"
  }
}
