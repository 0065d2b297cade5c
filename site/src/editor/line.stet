// One line of the sheet, with its answer in the margin.
import ../amounts/writing { amount_text }
import ../sheet/explaining { PartPlayed, left_out, trouble_with }
import ../sheet/sheet { Row }
import ./stretches { stretches_of }

// A thread runs down the margin from an answer's first source to the answer. `on.hover` says
// whether the pointer is on this line's answer, and `on.select` is for a tap or the keyboard's
// focus.
pub view SheetLine(
  number: Size,
  row: Row,
  part: PartPlayed,
  is_threaded: Bool,
  on.hover: Bool,
  on.select: Bool,
) {
  <li
    class="line"
    class.sums={row.is_total()}
    class.uncounted={row.line.is_uncounted}
    class.threaded={is_threaded}
    data-part={part.name}
  >
    <span class="line-number" aria-hidden="true">"{number + 1}"</span>
    <div class="words" aria-hidden="true"><Words row={row}/></div>
    <div class="margin">
      if row.outcome != :blank {
        <button
          class="plain"
          on.pointermove={if not event.touch { on.hover(true) }}
          on.pointerleave={on.hover(false)}
          on.focus={on.select(true)}
          on.click={on.select(true)}
          on.keydown.escape={on.select(false)}
        >
          <span class="sr-only">"Line {number + 1}: "</span>
          <Result row={row}/>
        </button>
      } else {
        <span class="result"></span>
      }
    </div>
  </li>
}

pub view Words(row: Row) {
  for at, stretch in stretches_of(row.line) key at {
    <span data-role={stretch.role?.name else "ignored"}>{stretch.text}</span>
  }
}

view Result(row: Row) {
  if row.outcome is :answered(answer) {
    skips = left_out(row).size
    figure = amount_text(answer.quantity)
    if skips > 0 {
      <small class="skips">"skips {skips.with_noun("line", "lines")} "</small>
    }
    joint = if figure.contains("–") { "–" } else { " to " }
    if figure.cut_text(joint) is (low, some(high)) {
      <span
        class="result figure range"
        style.--whole={figure.char_count()}
        style.--half={max(low.char_count() + joint.char_count(), high.char_count())}
      >
        <span>{low}</span>{joint}<span>{high}</span>
      </span>
    } else {
      <span class="result figure" class.long={figure.char_count() > 11}>{figure}</span>
    }
  } else if trouble_with(row) is some(trouble) {
    <span class="result trouble" class.broken={row.outcome is :broken(_)}>{trouble.brief}</span>
  }
}
