// The ladder with everything on it that can be pressed or dragged. gestures.stet says what each
// gesture does, and ladder_editor.css which piece takes a click.
import ../rules/edits { Grip }
import ../rules/journeys { Journey }
import ../rules/rhythm { Tier, tier_of }
import ../state/commands
import ../state/editor
import ../state/selection
import ./geometry { across, band, down, exits, starting_point }
import ./gestures { close_numbers, hovering, pressing }
import ./ladder { Ladder }

// The outermost element follows the pointer, since what was pressed may vanish during the drag.
pub view LadderEditor() {
  live hover = hovering()
  live numbers = close_numbers()
  live press = pressing()

  <div
    id="ladder"
    class="ladder-editor"
    class.dragging={editor.is_dragging}
    tabindex="-1"
    on.pointerdown={@press.begin(event)}
    on.mousedown={@press.count(event.click_count)}
    on.pointermove={
      @numbers.follow(event)
      @hover.follow(event)
      @press.follow(event)
    }
    on.pointerup={@press.finish(event)}
    on.pointercancel={@press.cancel()}
    on.pointerleave={@hover.leave()}
    on.keydown={commands.hear_ladder(event)}
    on.keyup={editor.end_run()}
  >
    <Ladder
      timeline={editor.timeline}
      journeys={editor.journeys}
      selected={editor.selected?.id}
      on.grab={@press.land_on_beat(value)}
    />
    if @hover.spot is some((tier, time)) and not editor.is_dragging {
      <Ghost tier={tier} time={time}/>
    }
    <div
      class="markers"
      on.pointerdown={if @numbers.pick(event) is some(journey) { @press.land_on_beat(journey) }}
    >
      for i, journey in editor.journeys key journey.id {
        <Marker journey={journey} number={i + 1} is_raised={@numbers.raised == journey.id}/>
      }
    </div>
    if editor.selected is some(journey) {
      <Handles journey={journey} on.grab={@press.land_on_handle(value)}/>
    }
  </div>
}

// Shows where a click would place an impulse.
view Ghost(tier: Tier, time: Int) {
  <div
    class="ghost-impulse {tier.name}"
    style.left="{across(time, editor.length)}%"
    style.top="{down(band(tier).middle())}%"
    aria-hidden="true"
  >
    <span>"{time} ms"</span>
  </div>
}

view Marker(journey: Journey, number: Int, is_raised: Bool) {
  <button
    class="plain marker {journey.tier.name}"
    class.raised={is_raised}
    aria-label="{number}. {journey.kind.label} at {journey.at} ms"
    aria-pressed={editor.selected?.id == journey.id}
    style.left="{across(journey.at, editor.length)}%"
    style.top="{down(starting_point(journey.tier))}%"
    on.click={if event.click_count == 0 { selection.select(journey.id) }}
  ></button>
}

// The sliders do the same jobs for the keyboard.
view Handles(journey: Journey, on.grab: Grip) {
  for activation in journey.first_crossings() key activation.tissue {
    tier = tier_of(activation.tissue) else continue
    if activation.crossed <= editor.length {
      <span
        class="handle for-delay in-{tier.name} {journey.tier.name}"
        data-tip="Drag to trim the delay in {tier.place}"
        style.left="{across(activation.crossed, editor.length)}%"
        style.top="{down(exits(activation.tissue, editor.timeline.came_from(activation.source))[0])}%"
        on.pointerdown={on.grab(:delay(journey.id, tier))}
      ></span>
    }
    if activation.recovered <= editor.length {
      <span
        class="handle for-recovery in-{tier.name} {journey.tier.name}"
        data-tip="Drag to trim the recovery of {tier.place}"
        style.left="{across(activation.recovered, editor.length)}%"
        style.top="{down(band(tier).middle())}%"
        on.pointerdown={on.grab(:recovery(journey.id, tier))}
      ></span>
    }
  }
}
