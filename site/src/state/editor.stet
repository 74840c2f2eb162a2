// The rhythm that's being edited, what follows from it, and the steps that can be undone.
import storage
import extra/undo
import widgets/toasts
import ../rules/conduction { conduct }
import ../rules/edits { Grip }
import ../rules/examples
import ../rules/journeys { Key, find_journeys }
import ../rules/rhythm { Rhythm, most_impulses, most_pauses }

// Older builds kept the rhythm here. It's only read, and stands in until the first change.
live inherited = storage.slot("rhythm", examples.early_beats())

// This area outlasts a crash. If another tab changes the rhythm, undoing a step here would erase
// that tab's work.
live saved =
  storage.slot("rhythm", @inherited.value, area: :unsent, on.outside_change: forget_steps())

var history = undo.History<Rhythm>.new(max_steps: 200)

// The control that's making a run of changes, such as a slider that's being dragged.
var open_run: Text? = none

// A drag is shown at once, but isn't saved until it's dropped.
data Drag { grip: Grip, ms: Int = 0 }

var drag: Drag? = none
var chosen: Key? = none

pub live rhythm = if @drag is some(drag) { dragged(@saved.value, drag) } else { @saved.value }
pub live length = @rhythm.length.ms
pub live timeline = conduct(@rhythm)
pub live journeys = find_journeys(@timeline)
pub live is_unreadable = @saved.is_unreadable or (@saved.found is none and @inherited.is_unreadable)
pub live is_dragging = @drag is not none

// An impulse that's being dragged into place is selected from the start.
live selected_id: Key? = if @rhythm.impulses.size > @saved.value.impulses.size {
  :placed(@saved.value.impulses.size)
} else {
  @chosen
}

pub live selected = @journeys.first_where(journey => journey.id == @selected_id)
pub live can_undo = @history.can_undo()
pub live can_redo = @history.can_redo()

// Changes in a row that name the same `run` are one step to undo, until `end_run` is called.
pub fn change(make_change: fn(edit Rhythm), run: Str? = none) {
  cancel_drag()
  var next = copy @saved.value
  make_change(edit next)
  if next == @saved.value { return }
  if run is none or @open_run != run { @history.record(@saved.value) }
  @open_run = run.map(name => "{name}")
  @saved.set(next)
}

pub fn end_run() { @open_run = none }

pub fn undo() {
  if @is_dragging { return cancel_drag() }
  var earlier = copy @saved.value
  if @history.undo(edit earlier) { restore(earlier) }
}

pub fn redo() {
  cancel_drag()
  var later = copy @saved.value
  if @history.redo(edit later) { restore(later) }
}

fn restore(version: Rhythm) {
  end_run()

  // A placed impulse is known by its position, which may now belong to another.
  if version.impulses.size != @saved.value.impulses.size { select(none) }
  @saved.set(version)
}

fn forget_steps() {
  end_run()
  cancel_drag()
  select(none)
  @history.clear()
}

pub fn select(id: Key?) { @chosen = id }

fn dragged(take version: Rhythm, drag: Drag) -> Rhythm {
  var moved = version
  edits.shift(edit moved, drag.grip, drag.ms)
  moved
}

pub fn start_drag(grip: Grip) { @drag = Drag { grip } }

pub fn drag_by(ms: Int) {
  if edit @drag is some(drag) { drag.ms = ms }
}

pub fn drop() {
  if copy @drag is some(drag) { shift(drag.grip, drag.ms) }
}

pub fn cancel_drag() { @drag = none }

// Moves what's gripped. If that places an impulse, the new one is selected.
pub fn shift(grip: Grip, ms: Int, run: Str? = none) {
  count = @saved.value.impulses.size
  var did_fit = true
  change(it => did_fit = edits.shift(edit it, grip, ms), run: run)
  if not did_fit { report_full(of_pauses: grip is :natural(_, _) and ms > 0) }
  if @saved.value.impulses.size > count { select(:placed(count)) }
}

pub fn remove_selected() {
  some(:placed(index)) = @selected?.id else return

  // An impulse that's still being dragged into place was never added.
  if index == @saved.value.impulses.size { return cancel_drag() }
  select(none)
  change(it => _ = it.impulses.remove(index))
}

pub fn repeat(index: Int, gap: Int) {
  var did_fit = true
  change(it => did_fit = edits.repeat(edit it, index, gap))
  if not did_fit { report_full() }
}

fn report_full(of_pauses: Bool = false) {
  most = if of_pauses { "{most_pauses} pauses" } else { "{most_impulses} placed impulses" }
  toasts.show("A rhythm can have at most {most}.", kind: :warning)
}
