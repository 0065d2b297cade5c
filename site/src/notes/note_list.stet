// The list of notes, which is beside the paper or, on a small screen, in a drawer.
import icons { Icon }
import uploads
import ./sharing
import ./shelf

pub view NoteList(on.choose) {
  <nav aria-label="Notes">
    <p class="wordmark"><img src="/icon.svg" alt="" width="28" height="28"/>"Margin"</p>
    <button
      class="primary"
      on.click={
        shelf.add("")
        on.choose()
      }
    >
      <Icon name={icons.plus}/>"New note"
    </button>
    <ul>
      for note in shelf.notes {
        <li>
          <button
            class="plain"
            aria-current={note.id == shelf.open_note.id}
            on.click={
              shelf.open(note.id)
              on.choose()
            }
          >
            {note.title()}
          </button>
        </li>
      }
    </ul>
    <uploads.FileButton
      class="ghost"
      accept=".txt,.md,text/plain"
      on.files={
        for file in value { sharing.open_file(file) }
        on.choose()
      }
    >
      <Icon name={icons.folder_open}/>"Open a text file"
    </uploads.FileButton>
    <small>"Notes are saved in this browser as you type, and never sent anywhere."</small>
  </nav>
}
