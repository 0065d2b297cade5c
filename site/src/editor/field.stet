// The sheet of paper, and the list of names that hangs from its caret. Typing happens in a textarea
// whose own text is invisible. It lies exactly over a colored copy of the lines, and that copy
// keeps each answer level with its line.
import browser
import widgets/combobox
import ../amounts/writing { amount_text }
import ../reading/lines { names_after }
import ../sheet/sheet { Row }
import ./completion { Offer, offers_for }

// `children` are the colored lines that the textarea lies over.
pub view Field(
  text: Str,
  rows: [Row],
  edit caret: Size,
  on.edit: Text,
  on.enter,
  children: view(),
) {
  var has_used_arrows = false

  live head: Text = text.first_bytes(@caret)
  live line_start: Size = @head.bytes.find_last('\n').map(at => at + 1) else 0
  live above: Text = text[..@line_start]
  live before: Text = @head[@line_start..]
  live after: Text = text[@head.size..].cut('\n').0
  live is_unreadable = rows[@above.bytes.count(byte => byte == '\n')].line.content is :mistake(_)

  live names = names_after(@above)
  live offers = offers_for(@before, @after, @names)
  live list = combobox.choices(@offers, mode: :in_text, on.pick: complete(value))

  fn follow_caret(field: HTMLTextAreaElement) {
    document.on_selectionchange(_ => {
      moved_to = String.slice(field.value, 0, field.selection_end).size
      if moved_to != @caret or field.selection_start != field.selection_end { @list.close() }
      @caret = moved_to
    })
  }

  // The name goes in as if it were typed, so that the browser's own Undo can take it back.
  fn complete(offer: Offer) {
    field = document.get_element_by_id("note")?.as<HTMLTextAreaElement>() else return
    field.set_selection_range(
      @head[..@head.size - offer.typed_size].utf16_size(),
      @head.utf16_size(),
    )
    _ = document.exec_command(:insert_text, offer.name.text)
  }

  // Enter begins a new line after prose, or after a line that can be read as it is, even if its
  // last word could be finished as a name.
  fn press(key: KeyEvent) {
    is_wanted = @has_used_arrows or (@is_unreadable and @offers.first()?.is_expected == true)
    if key.key == "Enter" and not is_wanted { return @list.close() }
    if @list.press(key) and key.key is "ArrowUp" | "ArrowDown" { @has_used_arrows = true }
  }

  <div class="paper">
    <textarea
      id="note"
      aria-label="Note"
      placeholder="Try: 3 nights at $90 a night + 12%"
      spellcheck="false"
      autocapitalize="off"
      autocomplete="off"
      aria-autocomplete="list"
      aria-controls={@list.id}
      aria-activedescendant={@list.active_id}
      value={text}
      on.mount={follow_caret(element)}
      on.focus={on.enter()}
      on.blur={@list.close()}
      on.keydown={press(event)}
      on.input={
        @caret = event.selection?.1 else 0
        @has_used_arrows = false
        on.edit(value)
        @list.start_over()
      }
    ></textarea>
    if @list.is_showing {
      // This hidden copy of the text finds the caret's place on the screen.
      <div class="ruler" aria-hidden="true">{@head}<span id="caret"></span>{@after}</div>
    }
    <combobox.Listbox list={@list} anchor={:element("#caret")} popup_label="Names">
      view row(offer) { <Suggestion offer={offer} row={rows[offer.name.line]}/> }
    </combobox.Listbox>
    <ol aria-label="Answers">children()</ol>
  </div>
}

view Suggestion(offer: Offer, row: Row) {
  <span class="suggestion">
    <b>{offer.name.text}</b>
    <small>
      if row.outcome is :answered(answer) { " {amount_text(answer.quantity)}" }
    </small>
  </span>
}
