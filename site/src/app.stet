import icons { Icon }
import site
import widgets/dialog
import widgets/menus
import widgets/toasts
import widgets/tooltips
import ./editor/editor { Editor }
import ./guide/guide { Guide }
import ./notes/note_list { NoteList }
import ./notes/notebook { Note }
import ./notes/sharing
import ./notes/shelf
import ./notes/transcript { with_answers }

// Notes are kept in the browser, so there's nothing to draw ahead of time.
const config = site.Config { render: :in_browser }

view Page() {
  note = shelf.open_note

  <title>"{note.title()} · Margin"</title>
  <div id="desk" class="desk">
    <aside><NoteList/></aside>
    <main>
      <header>
        <NoteDrawer/>
        <h1>{note.title()}</h1>
        <GuideButton/>
        <NoteMenu note={note}/>
      </header>
      <Editor key={note.id} text={note.text} on.edit={shelf.write(value)}/>
    </main>
  </div>
  <toasts.ToastList/>
  <tooltips.Tooltips/>
}

view NoteDrawer() {
  var is_open = false

  <button class="ghost icon drawer-button" aria-label="All notes" on.click={@is_open = true}>
    <Icon name={icons.menu}/>
  </button>
  if @is_open {
    <dialog.Sheet
      side={:left}
      class="drawer"
      aria-label="Choose a note"
      on.close={@is_open = false}
    >
      <NoteList on.choose={@is_open = false}/>
    </dialog.Sheet>
  }
}

view GuideButton() {
  var is_open = false

  <button class="ghost" on.click={@is_open = true}><Icon name={icons.book_open}/>"Guide"</button>
  if @is_open { <Guide on.close={@is_open = false}/> }
}

view NoteMenu(note: Note) {
  <menus.Menu class="ghost icon" aria-label="More">
    view label() { <Icon name={icons.ellipsis}/> }
    <menus.MenuItem on.click={sharing.copy_text(with_answers(note.text), "the note")}>
      <Icon name={icons.clipboard_copy}/>"Copy with answers"
    </menus.MenuItem>
    <menus.MenuItem on.click={sharing.download(note)}>
      <Icon name={icons.download}/>"Download as text"
    </menus.MenuItem>
    <menus.MenuItem on.click={shelf.delete(note)}>
      <Icon name={icons.trash}/>"Delete this note"
    </menus.MenuItem>
  </menus.Menu>
}
