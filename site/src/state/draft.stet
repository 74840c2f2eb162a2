// The open rhythm as the browser stores it, and the steps that can be undone.
import json
import storage
import extra/undo
import ../rules/examples
import ../rules/rhythm { Rhythm }
import ./inherited { inherited_slot }

// `on.outside_change` hears when another tab has changed the rhythm.
pub helper stored_draft(on.outside_change) {
  live inherited = inherited_slot("rhythm", examples.early_beats(), json.try_decode<Rhythm>)

  live slot =
    storage.slot("rhythm", @inherited.value, area: :unsent, on.outside_change: start_over())

  var history = undo.History<Rhythm>.new(max_steps: 200)

  // The control that's making a run of changes, such as a slider that's being dragged.
  var open_run: Text? = none

  pub live rhythm = @slot.value
  pub live is_unreadable = @inherited.is_unreadable_with(@slot)
  pub live can_undo = @history.can_undo()
  pub live can_redo = @history.can_redo()

  // Changes in a row that name the same `run` are one step to undo, until `end_run` is called.
  pub fn change(make_change: fn(edit Rhythm), run: Str?) {
    var next = copy @rhythm
    make_change(edit next)
    if next == @rhythm { return }
    if run is none or @open_run != run { @history.record(@rhythm) }
    @open_run = run.map(name => "{name}")
    @slot.set(next)
  }

  pub fn end_run() { @open_run = none }

  pub fn undo() {
    var earlier = copy @rhythm
    if @history.undo(edit earlier) { restore(earlier) }
  }

  pub fn redo() {
    var later = copy @rhythm
    if @history.redo(edit later) { restore(later) }
  }

  fn restore(version: Rhythm) {
    end_run()
    @slot.set(version)
  }

  // Undoing a step now would erase the other tab's work.
  fn start_over() {
    end_run()
    @history.clear()
    on.outside_change()
  }
}
