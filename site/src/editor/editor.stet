// The sheet of paper. Typing happens in a textarea whose own text is invisible. It lies exactly
// over a colored copy of the lines, and that copy keeps each answer level with its line.
import ../sheet/sheet { Row }
import ./line { SheetLine }

pub view Editor(text: Str, rows: [Row], on.edit: Text) {
  <div class="paper">
    <textarea
      id="note"
      aria-label="Note"
      placeholder="Try: 3 nights at $90 a night + 12%"
      spellcheck="false"
      autocapitalize="off"
      autocomplete="off"
      value={text}
      on.input={on.edit(value)}
    ></textarea>
    <ol aria-label="Answers">
      for number, row in rows key number { <SheetLine number={number} row={row}/> }
    </ol>
  </div>
}
