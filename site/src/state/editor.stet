// The rhythm that's being edited, what follows from it, and the steps that can be undone.
import storage
import extra/undo
import ../rules/conduction { conduct }
import ../rules/examples
import ../rules/journeys { find_journeys }
import ../rules/rhythm { Rhythm }

// If another tab changes the rhythm, undoing a step here would erase that tab's work.
live saved = storage.slot("rhythm", examples.early_beats(), on.outside_change: forget_steps())

var history = undo.History<Rhythm>.new(max_steps: 200)

// The control that's making a run of changes, such as a slider that's being dragged.
var open_run: Text? = none

pub live rhythm = @saved.value
pub live length = @rhythm.length.ms
pub live timeline = conduct(@rhythm)
pub live journeys = find_journeys(@timeline)
pub live can_undo = @history.can_undo()
pub live can_redo = @history.can_redo()

// Changes in a row that name the same `run` are one step to undo, until `end_run` is called.
pub fn change(make_change: fn(edit Rhythm), run: Str? = none) {
  var next = copy @saved.value
  make_change(edit next)
  if next == @saved.value { return }
  if run is none or @open_run != run { @history.record(@saved.value) }
  @open_run = run.map(name => "{name}")
  @saved.set(next)
}

pub fn end_run() { @open_run = none }

pub fn undo() {
  var earlier = copy @saved.value
  if @history.undo(edit earlier) { restore(earlier) }
}

pub fn redo() {
  var later = copy @saved.value
  if @history.redo(edit later) { restore(later) }
}

fn restore(version: Rhythm) {
  end_run()
  @saved.set(version)
}

fn forget_steps() {
  end_run()
  @history.clear()
}
