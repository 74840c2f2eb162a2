// Explains the selected impulse or pause, and has the controls that change just that one.
import icons { Icon }
import ../rules/edits { delay_of, recovery_of, set_delay, set_recovery, step }
import ../rules/journeys { Journey }
import ../rules/rhythm {
  Focus, Impulse, Pause, Tier, least_delay, least_recovery, most_delay, most_recovery, untrimmed,
}
import ../rules/story { describe_pause, story }
import ../state/commands
import ../state/editor
import ../state/selection
import ./explanation { OutcomeBadge, pacemakers_reset }
import ./legend { Legend }
import ./slider { Slider }

type Gap = Int where 100 <= it <= 5000, "Give a gap from 100 to 5000 ms."

// It can't be used during a drag, when it may show an impulse that hasn't been added yet.
pub view Inspector() {
  <section
    class="panel inspector"
    aria-label={if editor.selected_pause is none { "Selected impulse" } else { "Selected pause" }}
    tabindex="-1"
    inert={editor.is_dragging}
  >
    if editor.selected is some(journey) {
      <Selected journey={journey}/>
    } else if editor.selected_pause is some(pause) {
      <SelectedPause pause={pause}/>
    } else {
      <Welcome/>
    }
  </section>
}

view Welcome() {
  <h2>"Try it"</h2>
  <ul class="tips">
    <li><b>"Drag a beat"</b>" into the hatching to see it stall, or later for a pause."</li>
    <li><b>"Click a track"</b>" to place an impulse there."</li>
    <li>
      <b>"Click a beat"</b>" to see why it behaves as it does, and to trim its delay and recovery."
    </li>
  </ul>
  <div class="placing">
    <span>"Or place one at the playhead:"</span>
    for tier in Tier.all {
      <button
        class="small {tier.name}"
        aria-label="Place an impulse in {tier.place}"
        on.click={commands.run(:place(tier))}
      >
        {tier.letters}
      </button>
    }
  </div>
  <h2 class="key">"Key"</h2>
  <Legend/>
}

view Heading(tier: Tier, children: view()) {
  <header class={tier.name}>
    <h2>children()</h2>
    <button class="ghost icon small" aria-label="Select nothing" on.click={selection.clear()}>
      <Icon name={icons.x}/>
    </button>
  </header>
}

view DeleteButton() {
  <button class="small" on.click={editor.remove_selected()}>
    <Icon name={icons.trash_2}/>"Delete"
  </button>
}

view SelectedPause(pause: Pause) {
  <Heading tier={pause.tier}>"Pause from {pause.from} to {pause.to} ms"</Heading>
  <p>"{describe_pause(pause)} It doesn't fire then, and activations restart its wait as usual."</p>
  <footer><DeleteButton/></footer>
}

view Selected(journey: Journey) {
  <Heading tier={journey.tier}>"{journey.kind.label} at {journey.at} ms"</Heading>
  <p class="account">
    <OutcomeBadge journey={journey}/>
    " "
    {story(editor.timeline, editor.journeys, journey)}
    <span class="muted">" Pacemakers reset: {pacemakers_reset(journey)}."</span>
  </p>
  if journey.id is :placed(index) and editor.rhythm.impulses.get(index) is some(impulse) {
    <Placed key={index} index={index} impulse={impulse}/>
  } else {
    <p class="muted">
      "A pacemaker fired this beat, so its handles trim the whole track. "
      if editor.rhythm.pauses.any(pause => journey.ends(pause)) {
        "It ends a pause. Drag it to move that end, or back to the pause's start to remove it."
      } else {
        "Drag it earlier to put an ectopic impulse in its place, or later to pause the pacemaker."
      }
    </p>
  }
}

view Placed(index: Int, impulse: Impulse) {
  <Slider
    label="Time"
    owner="This impulse"
    ms={impulse.at}
    least={0}
    most={editor.length - step}
    on.slide={editor.change(it => it.impulses[index].at = value, run: "time {index}")}
  />
  <div class="pair">
    <select
      aria-label="This impulse: Track"
      value={impulse.tier}
      on.change={editor.change(it => it.impulses[index].tier = value)}
    >
      for tier in Tier.all { <option value={tier.name}>{tier.label}</option> }
    </select>
    if impulse.tier == :atria {
      <select
        aria-label="This impulse: Starts in"
        value={impulse.focus}
        on.change={editor.change(it => it.impulses[index].focus = value)}
      >
        for focus in Focus.all { <option value={focus.name}>{focus.label}</option> }
      </select>
    }
  </div>
  for tier in Tier.all { <Trims index={index} tier={tier}/> }
  <Repeat index={index}/>
  <footer>
    <button
      class="small"
      disabled={impulse.trims == untrimmed}
      on.click={editor.change(it => it.impulses[index].trims = untrimmed)}
    >
      "Clear trims"
    </button>
    <DeleteButton/>
  </footer>
}

view Trims(index: Int, tier: Tier) {
  <div class="pair {tier.name}">
    <Slider
      label="{tier.letters} delay"
      owner="This impulse"
      ms={delay_of(editor.rhythm, :placed(index), tier)}
      least={least_delay}
      most={most_delay}
      on.slide={editor.change(
        it => set_delay(edit it, :placed(index), tier, value),
        run: "delay {index} {tier.name}",
      )}
    />
    <Slider
      label="{tier.letters} recovery"
      owner="This impulse"
      ms={recovery_of(editor.rhythm, :placed(index), tier)}
      least={least_recovery}
      most={most_recovery}
      on.slide={editor.change(
        it => set_recovery(edit it, :placed(index), tier, value),
        run: "recovery {index} {tier.name}",
      )}
    />
  </div>
}

view Repeat(index: Int) {
  var gap: Gap? = 1600

  <form class="repeat" on.submit={if @gap is some(gap) { editor.repeat(index, gap) }}>
    <button class="small" disabled={@gap is none}>"Repeat"</button>
    <label>
      "every" <input aria-label="Gap between repeats" inputmode="numeric" value={edit @gap}/> "ms"
    </label>
    if @gap is none {
      <small class="danger">"Give a gap from 100 to 5000 ms."</small>
    }
  </form>
}
