// A note with its answers, and the tracing of whichever one is pointed at.
import ../sheet/explaining { PartPlayed, parts_in }
import ../sheet/sheet { calculate }
import ./field { Field }
import ./line { SheetLine }
import ./working { Working }

pub view Editor(text: Str, on.edit: Text) {
  var caret: Size = 0
  var hovered: Size? = none
  var selected: Size? = none

  live rows = calculate(text)
  live caret_line = text.first_bytes(@caret).bytes.count(byte => byte == '\n')

  // Another tab may have removed the line that's being pointed at.
  live pointed: Size? = if (@hovered else @selected) is some(line) and line < @rows.size {
    line
  } else {
    none
  }

  live parts: List<PartPlayed> = if @pointed is some(line) { parts_in(@rows, line) } else { [] }
  live first_source = @parts.find_where(part => part is :source | :indirect_source)

  fn stop_pointing() {
    @hovered = none
    @selected = none
  }

  <Field
    text={text}
    rows={@rows}
    caret={edit @caret}
    on.enter={stop_pointing()}
    on.edit={
      stop_pointing()
      on.edit(value)
    }
  >
    for number, row in @rows key number {
      <SheetLine
        number={number}
        row={row}
        part={@parts.get(number) else :bystander}
        is_threaded={@first_source is some(first) and first <= number <= (@pointed else 0)}
        on.hover={@hovered = if value { number } else { none }}
        on.select={
          stop_pointing()
          if value { @selected = number }
        }
      />
    }
  </Field>

  shown = @pointed else @caret_line

  <Working number={shown} row={@rows[shown]}/>
}
