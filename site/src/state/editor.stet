// The rhythm that's on show, what follows from it, and the edits that can be made to it. The draft,
// the drag and the selection know nothing of each other, and this is where they meet.
import widgets/toasts
import ../rules/conduction { conduct }
import ../rules/edits { Grip, Limit }
import ../rules/journeys { Key, find_journeys }
import ../rules/rhythm { Rhythm }
import ./draft { stored_draft }
import ./drag
import ./selection { Choice }

live draft = stored_draft(on.outside_change: let_go())

pub live rhythm = if drag.current is some(held) {
  held.applied_to(@draft.rhythm)
} else {
  @draft.rhythm
}

pub live length = @rhythm.length.ms
pub live timeline = conduct(@rhythm)
pub live journeys = find_journeys(@timeline)
pub live is_dragging = drag.current is not none
pub live is_unreadable = @draft.is_unreadable
pub live can_undo = @draft.can_undo
pub live can_redo = @draft.can_redo

// The index that the next placed impulse will have. One that's being dragged into place has it too.
pub live next_index = @draft.rhythm.impulses.size

// What a drag makes is selected before it's dropped.
live choice = selection.after_move(@draft.rhythm, @rhythm, @journeys)

pub live selected = @journeys.first_where(it => @choice == Choice.impulse(it.id))

pub live selected_pause =
  @rhythm.pauses_on_strip().first_where(it => @choice == Choice.pause(it.tier, it.from))

// Any change calls off a drag, whose grip may not fit the new rhythm. draft.stet explains `run`.
pub fn change(make_change: fn(edit Rhythm), run: Str? = none) {
  drag.cancel()
  @draft.change(make_change, run)
}

pub fn end_run() { @draft.end_run() }

// A drag counts as the latest step.
pub fn undo() {
  if @is_dragging { drag.cancel() } else { revisit(() => @draft.undo()) }
}

pub fn redo() {
  drag.cancel()
  revisit(() => @draft.redo())
}

// A placed impulse is known by its position, which may belong to another once some come or go.
fn revisit(take_step: fn()) {
  count = @draft.rhythm.impulses.size
  take_step()
  if @draft.rhythm.impulses.size != count { selection.clear() }
}

fn let_go() {
  drag.cancel()
  selection.clear()
}

pub fn drop() {
  if copy drag.current is some(held) { shift(held.grip, held.ms) }
}

pub fn shift(grip: Grip, ms: Int, run: Str? = none) {
  before = copy @draft.rhythm
  change_within_limits(it => edits.shift(edit it, grip, ms), run: run)
  selection.follow_move(before, @rhythm, @journeys)
}

pub fn repeat(index: Int, gap: Int) {
  change_within_limits(it => edits.repeat(edit it, index, gap))
}

fn change_within_limits(make_change: fn(edit Rhythm) -> Limit?, run: Str? = none) {
  var met: Limit? = none
  change(it => met = make_change(edit it), run: run)
  limit = met else return
  toasts.show("A rhythm can have at most {limit.most} {limit.things}.", kind: :warning)
}

// A pause that's being dragged, or an impulse that's being dragged into place, isn't in the draft.
// So all that there is to remove is the drag.
live is_only_in_drag =
  @is_dragging and (@selected_pause is not none or @selected?.id == Key.placed(@next_index))

pub fn remove_selected() {
  if @is_only_in_drag {
    drag.cancel()
  } else if copy @selected_pause is some(pause) {
    selection.clear()
    change(it => it.pauses.retain(other => other != pause))
  } else if copy @selected?.id is some(:placed(index)) {
    selection.clear()
    change(it => _ = it.impulses.remove(index))
  }
}
