// The saved notes, and which of them this tab has open.
import page
import storage
import widgets/toasts
import ./notebook { Note, Notebook }

// A change in the :unsent area outlasts a crash of the browser.
live saved = storage.slot("notebook", Notebook.of_examples(), area: :unsent)
live last_opened = storage.slot<Text>("last-opened", "")

pub live notes = @saved.value.notes

// Each tab keeps its own place, even when another adds or opens a note.
var open_id: Text = first_id_to_open()

// With no notes left there's still a blank page, which is saved once it's written on.
pub live open_note = @notes.first_where(note => note.id == @open_id)
  else @notes.first()
  else Note { id: @open_id }

fn first_id_to_open() -> Text {
  note = @notes.first_where(note => note.id == @last_opened.value) else @notes.first()
  note?.id else page.uuid()
}

pub fn open(id: Str) {
  @open_id = id
  @last_opened.set(id)
  Window.scroll_to("desk")
}

pub fn write(text: Str) {
  note = Note { id: @open_note.id, text }
  @open_id = note.id
  @saved.change(book => book.put(note))
}

pub fn add(text: Str) {
  note = Note { id: page.uuid(), text }
  @saved.change(book => book.put(note))
  open(note.id)
  Window.focus("note")
}

pub action delete(note: Note) {
  overlap if running

  position = @saved.value.position_of(note.id) else return
  @saved.change(book => book.remove(note.id))
  open((@notes.get(position) else @notes.last())?.id else page.uuid())

  if await toasts.show_with_button("Deleted “{note.title()}”", "Undo") {
    @saved.change(book => book.put(note, position: position))
    open(note.id)
  }
}
