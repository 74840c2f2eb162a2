// The teacher's saved rhythms, and the ways to open another in the editor.
import browser
import storage
import widgets/dialog
import widgets/toasts
import ../rules/examples { examples }
import ../rules/rhythm { Rhythm }
import ../rules/rhythm_file
import ../rules/shelf { Shelf, parse, write }
import ./editor
import ./inherited { inherited_slot }
import ./playback
import ./selection

// The largest rhythm is a small part of this, so a bigger file isn't worth reading.
const most_file_bytes = 1_000_000

live inherited = inherited_slot("library", Shelf(), parse)

live shelf =
  storage.slot("library", @inherited.value, from_text: parse, to_text: write, area: :unsent)

pub var is_open = false
pub live rhythms = @shelf.value.rhythms
pub live unreadable_count = @shelf.value.unreadable.size
pub live is_unreadable = @inherited.is_unreadable_with(@shelf)
pub live was_refused = @shelf.has_failed
pub live is_saved = @rhythms.has(editor.rhythm) and not @shelf.has_failed

pub fn show() { @is_open = true }
pub fn close() { @is_open = false }

// Saved rhythms are told apart by their titles.
pub action save() {
  skip if running

  if @is_saved { return }
  rhythm = copy editor.rhythm
  if @rhythms.any(other => other.name() == rhythm.name() and other != rhythm) {
    detail = "To keep both, give this one another title first."
    if not await dialog.confirm(
      "Replace the saved “{rhythm.name()}”?",
      detail: detail,
      accept: "Replace",
    ) {
      return
    }
  }

  @shelf.change(it => {
    it.rhythms.retain(other => other.name() != rhythm.name())
    it.rhythms.insert(0, rhythm)
  })

  if not @shelf.has_failed {
    toasts.show("Saved “{rhythm.name()}” in the library.", kind: :success)
  }
}

pub action delete(name: Text) {
  skip if running

  if await dialog.confirm(
    "Delete “{name}” from the library?",
    accept: "Delete",
    is_destructive: true,
  ) {
    @shelf.change(it => it.rhythms.retain(other => other.name() != name))
  }
}

pub action open(rhythm: Rhythm) {
  skip if running

  if not @is_saved and not examples.has(editor.rhythm) and editor.rhythm != Rhythm {} {
    question = "Leave “{editor.rhythm.name()}” without saving?"
    detail = "Undo can bring it back for a while, but not once this page is closed or reloaded."
    if not await dialog.confirm(question, detail: detail, accept: "Leave it") { return }
  }

  selection.clear()
  editor.change(it => it = copy rhythm)
  playback.seek(0)
  close()
}

pub action open_file(file: File) {
  queue if running

  text = if Files.size(file) <= most_file_bytes { await Files.read_text(file) } else { none }
  if rhythm_file.parse(text else "") is some(rhythm) {
    open(rhythm)
  } else {
    toasts.show("“{Files.name(file)}” isn't a rhythm from this page.", kind: :error)
  }
}

pub fn download() {
  Files.download(File([rhythm_file.write(editor.rhythm)], "{editor.rhythm.name()}.rhythm.json"))
}
