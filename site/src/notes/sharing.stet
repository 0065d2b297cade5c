// Gets notes into and out of the page.
import browser
import widgets/toasts
import ./notebook { Note }
import ./shelf

// A note is worked out afresh at each key, so a large file that's chosen by mistake would freeze
// the page every time that it opened.
const max_file_bytes = 100_000

pub action copy_text(text: Text, description: Text) {
  skip if running

  if await Clipboard.write(text) {
    toasts.show("Copied {description}", kind: :success)
  } else {
    toasts.show("This browser wouldn’t copy it.", kind: :error)
  }
}

pub fn download(note: Note) { Files.download(File([note.text], "{note.title()}.txt")) }

pub action open_file(file: File) {
  queue if running

  if Files.size(file) > max_file_bytes {
    return toasts.show("That file is too long for a note.", kind: :error)
  }

  text =
    await Files.read_text(file) else return toasts.show("That isn’t a text file.", kind: :error)

  // A textarea has only one kind of line break, and its caret's position is counted by that.
  shelf.add(text.replace("\r\n", "\n").replace("\r", "\n"))
}
