// What a pointer does on the ladder, with a helper for each gesture. Each event's place is
// measured from the ladder's corner.
import ../rules/edits { Grip, grip_on, nearest_time }
import ../rules/journeys { Journey, Key, nearest_journey }
import ../rules/rhythm { Tier }
import ../state/drag
import ../state/editor
import ../state/selection
import ./geometry { tier_under, time_under }

// A press that wanders less than this many pixels is a click.
const wobble = 4.0

// The second press of a double tap comes within this many milliseconds and pixels of the first.
const double_tap_ms = 500.0
const double_tap_slip = 20.0

// Follows the track and the time at which a click would place an impulse.
pub helper hovering() {
  pub var spot: (Tier, Int)? = none

  pub fn follow(event: PointerEvent) {
    time = nearest_time(editor.rhythm, time_under(event, editor.length))
    @spot = if event.touch { none } else { (tier_under(event), time) }
  }

  pub fn leave() { @spot = none }
}

// Close beats' markers overlap. The nearest is raised, so that it gets the hover and the focus.
pub helper close_numbers() {
  pub var raised: Key? = none

  pub fn follow(event: PointerEvent) {
    if not editor.is_dragging { @raised = nearest_to(event)?.id }
  }

  // A finger doesn't hover first, so the marker that it lands on may not be the nearest.
  pub fn pick(event: PointerEvent) -> Journey? {
    journey = try nearest_to(event)
    @raised = journey.id
    journey
  }
}

fn nearest_to(event: PointerEvent) -> Journey? {
  nearest_journey(editor.journeys, tier_under(event), time_under(event, editor.length))
}

// `down` is the event that began it. `time` and `landed_on` are what was under the pointer then.
data Press {
  down: PointerEvent,
  time: Int,
  landed_on: Grip,
  awaits_count: Bool,
  has_moved: Bool = false,
}

// A press, its moves and its release, in the order that they come. A click is a drag that goes
// nowhere.
pub helper pressing() {
  live pair = double_clicking()

  // A line, a number or a handle hears the press first, and leaves its grip here.
  var piece: Grip? = none
  var press: Press? = none

  pub fn land_on_beat(journey: Journey) {
    if editor.is_dragging { return }
    selection.select(journey.id)
    @piece = grip_on(journey)
  }

  pub fn land_on_handle(grip: Grip) { @piece = grip }

  // What a press holds depends on whether it's the second of a pair. The browser counts a mouse's
  // clicks in the mousedown that comes next, so its drag starts there. A finger's count comes only
  // once it has lifted, so it doesn't wait. Nor does a pen, which may be counted either way.
  pub fn begin(event: PointerEvent) {
    time = time_under(event, editor.length)
    landed_on = @piece.take() else :space(tier_under(event), time)
    if event.button != 0 or event.ctrl or editor.is_dragging { return }
    @press = Press { down: event, time, landed_on, awaits_count: not event.touch }
    if event.touch or event.pen { drag.start(@pair.take_hold(event, landed_on)) }
  }

  // If a pen's count does come while it's down, it takes hold afresh.
  pub fn count(click_count: Int) {
    if copy @press is some(press) and press.awaits_count {
      @press = Press { ..press, awaits_count: false }
      drag.start(@pair.take_hold(press.down, press.landed_on, click_count: click_count))
    }
  }

  pub fn follow(event: PointerEvent) {
    time = time_under(event, editor.length)
    if edit @press is some(press) and press.down.id == event.id {
      if (event.x - press.down.x).abs() >= wobble { press.has_moved = true }
      if press.has_moved { drag.move_by(time - press.time) }
    }
  }

  pub fn finish(event: PointerEvent) {
    if @press?.down.id != event.id { return }
    @press = none
    @pair.let_go(event)
    editor.drop()
  }

  pub fn cancel() {
    @press = none
    drag.cancel()
  }
}

// A press that has been let go, and the index of the impulse that it placed.
data Click { up: PointerEvent, placed: Int }

// The browser counts a mouse's clicks at the teacher's own pace, but misses a pair that slips a
// little. So a press also counts as a second one if it comes soon enough and near enough.
fn Click.is_doubled_by(self, down: PointerEvent, click_count: Int) -> Bool {
  if click_count > 1 { return true }
  slip = if down.touch or down.pen { double_tap_slip } else { wobble }
  down.time_stamp - @up.time_stamp <= double_tap_ms
    and (down.x - @up.x).abs() <= slip
    and (down.y - @up.y).abs() <= slip
}

// The second press of a double click takes hold of what the first one placed, wherever it lands.
helper double_clicking() {
  var previous: Click? = none

  // The impulse that the press under way is placing, or has taken over from the previous one.
  var placing: Int? = none

  // Returns what the press holds.
  pub fn take_hold(down: PointerEvent, landed_on: Grip, click_count: Int = 1) -> Grip {
    // The first press may have been undone or called off, or have found the rhythm full.
    if @previous is some(first)
        and first.is_doubled_by(down, click_count)
        and first.placed < editor.next_index {
      @placing = first.placed
      selection.select(:placed(first.placed))
      return :placed(first.placed)
    }

    @placing = if landed_on is :space(_, _) { editor.next_index } else { none }
    landed_on
  }

  pub fn let_go(up: PointerEvent) {
    @previous = @placing.take().map(placed => Click { up, placed })
  }
}
