// A person's notes, as they're saved.
import json { Json }
import unicode
import ../reading/labels { heading_in }
import ./examples

pub data Note { key id: Text, text: Text = "" }
Note is Json

// The newest note is first.
pub data Notebook { notes: List<Note> }
Notebook is Json

pub fn Notebook.of_examples() -> Notebook {
  Notebook {
    notes: [
      Note { id: "moving", text: examples.moving },
      Note { id: "trip", text: examples.trip },
      Note { id: "painting", text: examples.painting },
    ],
  }
}

// Saves a note's text. One that isn't there, perhaps since another tab deleted it, goes in at
// `position`.
pub fn Notebook.put(edit self, note: Note, position: Size = 0) {
  claim @notes.has(note)
  claim every other in old @notes { other.id == note.id or @notes.has(other) }

  if @position_of(note.id) is some(at) {
    @notes[at] = note
  } else {
    @notes.insert(min(position, @notes.size), note)
  }
}

pub fn Notebook.remove(edit self, id: Str) {
  claim @notes == (old @notes).filter(note => note.id != id)

  @notes.retain(note => note.id != id)
}

pub fn Notebook.position_of(self, id: Str) -> Size? { @notes.find_where(note => note.id == id) }

// A note is known by its first words.
pub fn Note.title(self) -> Text {
  for line in @text.split('\n') {
    words = heading_in(line) else unicode.trim(line)
    if not words.is_empty() { return unicode.first_graphemes(words, 60) }
  }

  "Untitled"
}

expect Note { id: "a", text: "\n#\n## The move \nmore" }.title() == "The move"
expect Note { id: "a", text: " " }.title() == "Untitled"
