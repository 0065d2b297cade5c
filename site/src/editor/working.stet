// The bar under the sheet, which shows how one line was worked out.
import icons { Icon }
import ../amounts/writing { amount_text }
import ../notes/sharing
import ../sheet/explaining { account_of, trouble_with }
import ../sheet/sheet { Row }

pub view Working(number: Size, row: Row) {
  <section class="working" aria-label="Working">
    <span class="place">"Line {number + 1}"</span>
    if row.line.content is :calculation(formula) and row.outcome is :answered(answer) {
      figure = amount_text(answer.quantity)
      <div>
        <p class="reading">{equation(formula.text(), figure)}</p>
        <p class="account">{account_of(row)}</p>
      </div>
      <button
        class="ghost icon"
        aria-label="Copy the answer"
        data-tip="Copy the answer"
        on.click={sharing.copy_text(figure, figure)}
      >
        <Icon name={icons.clipboard_copy}/>
      </button>
    } else if trouble_with(row) is some(trouble) {
      <p class="problem">{trouble.detail}</p>
    } else {
      <p class="account">
        "Nothing to work out here. Point at an answer to see where it came from."
      </p>
    }
  </section>
}

fn equation(reading: Str, figure: Str) -> Text {
  if reading == figure { return figure }
  if figure.starts_with("≈") { "{reading} {figure}" } else { "{reading} = {figure}" }
}
