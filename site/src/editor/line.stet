// One line of the sheet, with its answer in the margin.
import ../amounts/writing { amount_text }
import ../sheet/sheet { Row }
import ./stretches { stretches_of }

pub view SheetLine(number: Size, row: Row) {
  <li class="line" class.sums={row.is_total()}>
    <span class="line-number" aria-hidden="true">"{number + 1}"</span>
    <div class="words" aria-hidden="true">
      for at, stretch in stretches_of(row.line) key at {
        <span data-role={stretch.role?.name else "ignored"}>{stretch.text}</span>
      }
    </div>
    <div class="margin">
      if row.outcome is :answered(answer) {
        <span class="figure">{amount_text(answer.quantity)}</span>
      }
    </div>
  </li>
}
