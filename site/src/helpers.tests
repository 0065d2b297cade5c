import test_tabs { BrowserTab, css, open_tab }
import ./amounts/writing { amount_text }
import ./sheet/sheet { calculate }

pub fn open_with(note: Str) -> BrowserTab {
  tab = open_tab("/")
  tab.type("Note", note)
  tab
}

// What the margin shows beside each line.
pub fn margin(tab: BrowserTab) -> List<Text> { tab.texts(css(".line .result")) }

// Each line is followed by "=>" and its answer, or by nothing if it has no calculation.
pub fn expect_answers(annotated: Str) {
  note = annotated.lines().map(line => line.cut_text("=>").0.trim()).join("\n")
  for number, row in calculate(note) {
    shown = match row.outcome {
      :blank => row.line.text
      :answered(answer) => "{row.line.text} => {amount_text(answer.quantity)}"
      :broken(_) => "{row.line.text} => broken"
      :waiting(_) => "{row.line.text} => waiting"
    }

    expect shown == annotated.lines()[number]
  }
}
