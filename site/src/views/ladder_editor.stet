// The ladder with everything on it that can be pressed or dragged.
import ../rules/edits { Grip, grip_on, nearest_journey, nearest_time }
import ../rules/journeys { Journey, Key }
import ../rules/rhythm { Tier, tier_of }
import ../state/commands
import ../state/drag
import ../state/editor
import ../state/selection
import ./geometry { across, band, down, exits, starting_point, tier_under, time_under }
import ./ladder { Ladder }

// A press that wanders less than this many pixels is a click.
const wobble = 4.0

// The second press of a double tap comes within this many milliseconds and pixels of the first.
const double_tap_ms = 500.0
const double_tap_slip = 20.0

// `placed` is the index of the impulse that a press on an empty spot adds.
data Press { pointer: Int, x: F64, time: Int, placed: Int?, has_moved: Bool = false }

// Where and when a press was let go, and the impulse that it left there.
data Release { x: F64, y: F64, time_stamp: F64, placed: Int }

// The browser counts a mouse's clicks at the teacher's own pace, but misses a pair that slips a
// little, and doesn't count a finger's tap until it has lifted.
fn Release.is_doubled_by(self, event: PointerEvent) -> Bool {
  slip = if event.touch or event.pen { double_tap_slip } else { wobble }
  event.time_stamp - @time_stamp <= double_tap_ms
    and (event.x - @x).abs() <= slip
    and (event.y - @y).abs() <= slip
}

// The outermost element follows the pointer, since what was pressed may vanish during the drag. A
// piece hears the press first, and leaves its grip in `grabbed`.
pub view LadderEditor() {
  var grabbed: Grip? = none
  var press: Press? = none
  var release: Release? = none
  var hovered: (Tier, Int)? = none

  // Close beats' markers overlap. The nearest is raised, so that it gets the hover and the focus.
  var raised: Key? = none

  fn nearest_to(event: PointerEvent) -> Journey? {
    nearest_journey(editor.journeys, tier_under(event), time_under(event, editor.length))
  }

  fn grab(journey: Journey) {
    if editor.is_dragging { return }
    selection.select(journey.id)
    @grabbed = grip_on(journey)
  }

  // A finger doesn't hover first, so the marker that it lands on may not be the nearest.
  fn grab_nearest(event: PointerEvent) {
    journey = nearest_to(event) else return
    @raised = journey.id
    grab(journey)
  }

  fn begin(event: PointerEvent) {
    time = time_under(event, editor.length)
    grip = @grabbed.take() else :space(tier_under(event), time)
    if event.button != 0 or event.ctrl or editor.is_dragging { return }
    placed = if grip is :space(_, _) { editor.rhythm.impulses.size } else { none }
    @press = Press { pointer: event.id, x: event.x, time, placed }
    drag.start(grip)
    if @release is some(release) and release.is_doubled_by(event) { hold_placed() }
  }

  // The second press of a double click takes hold of what the first one placed, wherever it lands.
  fn hold_placed() {
    index = @release?.placed else return
    if @press is none or not editor.retake(index) { return }
    if edit @press is some(press) { press.placed = index }
  }

  fn follow(event: PointerEvent) {
    time = time_under(event, editor.length)
    if not editor.is_dragging { @raised = nearest_to(event)?.id }
    @hovered = if event.touch {
      none
    } else {
      (tier_under(event), nearest_time(editor.rhythm, time))
    }

    if edit @press is some(press) and press.pointer == event.id {
      if (event.x - press.x).abs() >= wobble { press.has_moved = true }
      if press.has_moved { drag.move_by(time - press.time) }
    }
  }

  fn finish(event: PointerEvent) {
    if @press?.pointer != event.id { return }
    @release = @press.take()?.placed
      .map(placed => Release { x: event.x, y: event.y, time_stamp: event.time_stamp, placed })
    editor.drop()
  }

  <div
    id="ladder"
    class="ladder-editor"
    class.dragging={editor.is_dragging}
    tabindex="-1"
    on.pointerdown={begin(event)}
    on.mousedown={if event.click_count > 1 { hold_placed() }}
    on.pointermove={follow(event)}
    on.pointerup={finish(event)}
    on.pointercancel={drag.cancel()}
    on.keydown={commands.hear_ladder(event)}
    on.keyup={editor.end_run()}
    on.pointerleave={@hovered = none}
  >
    <Ladder
      timeline={editor.timeline}
      journeys={editor.journeys}
      selected={editor.selected?.id}
      on.grab={grab(value)}
    />
    if @hovered is some((tier, time)) and not editor.is_dragging {
      <Ghost tier={tier} time={time}/>
    }
    <div class="markers" on.pointerdown={grab_nearest(event)}>
      for i, journey in editor.journeys key journey.id {
        <Marker journey={journey} number={i + 1} is_raised={@raised == journey.id}/>
      }
    </div>
    if editor.selected is some(journey) { <Handles journey={journey} on.grab={@grabbed = value}/> }
  </div>
}

// Shows where a click would place an impulse.
view Ghost(tier: Tier, time: Int) {
  <div
    class="ghost-impulse {tier.name}"
    style.left="{across(time, editor.length)}%"
    style.top="{down(band(tier).middle())}%"
    aria-hidden="true"
  >
    <span>"{time} ms"</span>
  </div>
}

view Marker(journey: Journey, number: Int, is_raised: Bool) {
  <button
    class="plain marker {journey.tier.name}"
    class.raised={is_raised}
    aria-label="{number}. {journey.kind.label} at {journey.at} ms"
    aria-pressed={editor.selected?.id == journey.id}
    style.left="{across(journey.at, editor.length)}%"
    style.top="{down(starting_point(journey.tier))}%"
    on.click={if event.click_count == 0 { selection.select(journey.id) }}
  ></button>
}

// The sliders do the same jobs for the keyboard.
view Handles(journey: Journey, on.grab: Grip) {
  for activation in journey.first_crossings() key activation.tissue {
    tier = tier_of(activation.tissue) else continue
    if activation.crossed <= editor.length {
      <span
        class="handle for-delay in-{tier.name} {journey.tier.name}"
        data-tip="Drag to trim the delay in {tier.place}"
        style.left="{across(activation.crossed, editor.length)}%"
        style.top="{down(exits(activation.tissue, editor.timeline.came_from(activation.source))[0])}%"
        on.pointerdown={on.grab(:delay(journey.id, tier))}
      ></span>
    }
    if activation.recovered <= editor.length {
      <span
        class="handle for-recovery in-{tier.name} {journey.tier.name}"
        data-tip="Drag to trim the recovery of {tier.place}"
        style.left="{across(activation.recovered, editor.length)}%"
        style.top="{down(band(tier).middle())}%"
        on.pointerdown={on.grab(:recovery(journey.id, tier))}
      ></span>
    }
  }
}
