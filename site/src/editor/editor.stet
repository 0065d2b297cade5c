// The sheet of paper. Typing happens in a textarea whose own text is invisible. It lies exactly
// over a colored copy of the lines, and that copy keeps each answer level with its line.
import browser
import ../sheet/explaining { Part, parts_in }
import ../sheet/sheet { calculate }
import ./line { SheetLine }
import ./working { Working }

pub view Editor(text: Str, on.edit: Text) {
  var caret: Size = 0
  var hovered: Size? = none
  var selected: Size? = none

  live rows = calculate(text)
  live caret_line = text.first_bytes(@caret).bytes.count(byte => byte == '\n')

  // Another tab may have removed the line that's being pointed at.
  live pointed: Size? = if (@hovered else @selected) is some(line) and line < @rows.size {
    line
  } else {
    none
  }

  live parts: List<Part> = if @pointed is some(line) { parts_in(@rows, line) } else { [] }
  live first_source = @parts.find_where(part => part is :source | :indirect_source)

  fn stop_pointing() {
    @hovered = none
    @selected = none
  }

  fn follow_caret(field: HTMLTextAreaElement) {
    document.on_selectionchange(
      _ => @caret = String.slice(field.value, 0, field.selection_end).size
    )
  }

  <div class="paper" on.keydown.escape={stop_pointing()}>
    <textarea
      id="note"
      aria-label="Note"
      placeholder="Try: 3 nights at $90 a night + 12%"
      spellcheck="false"
      autocapitalize="off"
      autocomplete="off"
      value={text}
      on.mount={follow_caret(element)}
      on.focus={stop_pointing()}
      on.input={
        stop_pointing()
        @caret = event.selection?.1 else 0
        on.edit(value)
      }
    ></textarea>
    <ol aria-label="Answers">
      for number, row in @rows key number {
        <SheetLine
          number={number}
          row={row}
          part={@parts.get(number) else :bystander}
          is_threaded={@first_source is some(first) and first <= number <= (@pointed else 0)}
          on.hover={@hovered = if value { number } else { none }}
          on.select={
            @hovered = none
            @selected = number
          }
        />
      }
    </ol>
  </div>

  shown = @pointed else @caret_line

  <Working number={shown} row={@rows[shown]}/>
}
