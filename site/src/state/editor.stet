// The rhythm that's being edited, what follows from it, and the steps that can be undone.
import json
import storage
import extra/undo
import widgets/toasts
import ../rules/conduction { conduct }
import ../rules/edits { Grip, Limit }
import ../rules/examples
import ../rules/journeys { Key, find_journeys }
import ../rules/rhythm { Pause, Rhythm, Tier }
import ./inherited { inherited_slot }

live inherited = inherited_slot("rhythm", examples.early_beats(), json.try_decode<Rhythm>)

// If another tab changes the rhythm, undoing a step here would erase that tab's work.
live saved =
  storage.slot("rhythm", @inherited.value, area: :unsent, on.outside_change: forget_steps())

var history = undo.History<Rhythm>.new(max_steps: 200)

// The control that's making a run of changes, such as a slider that's being dragged.
var open_run: Text? = none

// A drag is shown at once, but isn't saved until it's dropped.
data Drag { grip: Grip, ms: Int = 0 }

// A pause is known by its pacemaker and its start, which stay the same while its end is moved.
type Choice = impulse(Key) | pause(Tier, Int)

var drag: Drag? = none
var chosen: Choice? = none

pub live rhythm = if @drag is some(drag) { dragged(@saved.value, drag) } else { @saved.value }
pub live length = @rhythm.length.ms
pub live timeline = conduct(@rhythm)
pub live journeys = find_journeys(@timeline)
pub live is_unreadable = @inherited.is_unreadable_with(@saved)
pub live is_dragging = @drag is not none

// What a drag makes is selected before it's dropped.
live choice = choice_since(@saved.value)

pub live selected = @journeys.first_where(it => @choice == Choice.impulse(it.id))

pub live selected_pause =
  @rhythm.pauses_on_strip().first_where(it => @choice == Choice.pause(it.tier, it.from))

pub live can_undo = @history.can_undo()
pub live can_redo = @history.can_redo()

// Changes in a row that name the same `run` are one step to undo, until `end_run` is called.
pub fn change(make_change: fn(edit Rhythm), run: Str? = none) {
  cancel_drag()
  var next = copy @saved.value
  make_change(edit next)
  if next == @saved.value { return }
  if run is none or @open_run != run { @history.record(@saved.value) }
  @open_run = run.map(name => "{name}")
  @saved.set(next)
}

pub fn end_run() { @open_run = none }

pub fn undo() {
  if @is_dragging { return cancel_drag() }
  var earlier = copy @saved.value
  if @history.undo(edit earlier) { restore(earlier) }
}

pub fn redo() {
  cancel_drag()
  var later = copy @saved.value
  if @history.redo(edit later) { restore(later) }
}

fn restore(version: Rhythm) {
  end_run()

  // A placed impulse is known by its position, which may now belong to another.
  if version.impulses.size != @saved.value.impulses.size { select(none) }
  @saved.set(version)
}

fn forget_steps() {
  end_run()
  cancel_drag()
  select(none)
  @history.clear()
}

pub fn select(id: Key?) { @chosen = id.map(it => Choice.impulse(it)) }
pub fn select_pause(pause: Pause) { @chosen = :pause(pause.tier, pause.from) }

// What's selected once a move has changed the rhythm from `before`. If a postponed beat no longer
// fires, its key has passed to a later beat, so its pause is selected in its place.
fn choice_since(before: Rhythm) -> Choice? {
  if @rhythm.impulses.size > before.impulses.size { return :impulse(:placed(before.impulses.size)) }
  pause = @rhythm.pauses.first_where(it => not before.pauses.has(it)) else return @chosen
  if @journeys.any(it => it.ends(pause)) and @chosen is some(:impulse(_)) { return @chosen }
  :pause(pause.tier, pause.from)
}

fn dragged(take version: Rhythm, drag: Drag) -> Rhythm {
  var moved = version
  edits.shift(edit moved, drag.grip, drag.ms)
  moved
}

pub fn start_drag(grip: Grip) { @drag = Drag { grip } }

// Turns the drag that has just begun to a placed impulse, and selects it. Returns false if there's
// no drag, or that impulse has gone.
pub fn retake(index: Int) -> Bool {
  if not @is_dragging or index >= @saved.value.impulses.size { return false }
  select(:placed(index))
  start_drag(:placed(index))
  true
}

pub fn drag_by(ms: Int) {
  if edit @drag is some(drag) { drag.ms = ms }
}

pub fn drop() {
  if copy @drag is some(drag) { shift(drag.grip, drag.ms) }
}

pub fn cancel_drag() { @drag = none }

pub fn shift(grip: Grip, ms: Int, run: Str? = none) {
  before = copy @saved.value
  var met: Limit? = none
  change(it => met = edits.shift(edit it, grip, ms), run: run)
  if met is some(limit) { report(limit) }
  @chosen = choice_since(before)
}

pub fn remove_selected() {
  if copy @selected_pause is some(pause) {
    // A pause that's being dragged isn't the one that's saved.
    if @is_dragging { return cancel_drag() }
    select(none)
    return change(it => it.pauses.retain(other => other != pause))
  }

  some(:placed(index)) = @selected?.id else return

  // An impulse that's still being dragged into place was never added.
  if index == @saved.value.impulses.size { return cancel_drag() }
  select(none)
  change(it => _ = it.impulses.remove(index))
}

pub fn repeat(index: Int, gap: Int) {
  var met: Limit? = none
  change(it => met = edits.repeat(edit it, index, gap))
  if met is some(limit) { report(limit) }
}

fn report(limit: Limit) {
  toasts.show("A rhythm can have at most {limit.most} {limit.things}.", kind: :warning)
}
