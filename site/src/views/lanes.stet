// A lane for each pacemaker, whose ramp climbs while it waits. A ramp that's cut short was reset.
// A pause is a bar across its lane.
import ../rules/moment { Spell, progress, spells }
import ../rules/rhythm { Pause, Tier }
import ../rules/timeline { Timeline }
import ../state/commands
import ../state/editor
import ../state/selection
import ./geometry { across }

const full = 100

pub view Lanes(timeline: Timeline) {
  <div class="lanes" role="img" aria-label="How long each pacemaker has waited">
    for tier in Tier.all {
      <Lane timeline={timeline} tier={tier} can_select={false}/>
    }
  </div>
}

// Here a pause can be selected, and then answers the ladder's keys.
pub view LanesEditor() {
  <div
    class="lanes"
    role="group"
    aria-label="How long each pacemaker has waited"
    tabindex="-1"
    on.keydown={commands.hear_ladder(event)}
    on.keyup={editor.end_run()}
  >
    for tier in Tier.all {
      <Lane timeline={editor.timeline} tier={tier} can_select={true}/>
    }
  </div>
}

view Lane(timeline: Timeline, tier: Tier, can_select: Bool) {
  live length = timeline.rhythm.length.ms
  live track = timeline.rhythm.tracks.of(tier)
  live waits = spells(timeline, tier)

  <div class="lane {tier.name}">
    <b>{tier.letters}</b>
    if not @track.has_pacemaker { <span class="off">"Switched off"</span> }
    <svg viewBox="0 0 {@length} {full}" preserveAspectRatio="none">
      <polygon class="ramps" points={@waits.map(spell => ramp(spell, @track.wait)).join(" ")}/>
    </svg>
    for pause in timeline.rhythm.pauses_on_strip().filter(it => it.tier == tier) key pause.from {
      <PauseBar pause={pause} length={@length} can_select={can_select}/>
    }
    for i, spell in @waits key i {
      if spell.did_fire {
        <i class="fired" style.left="{across(spell.to, @length)}%"></i>
      }
    }
  </div>
}

view PauseBar(pause: Pause, length: Int, can_select: Bool) {
  <span
    class="pause"
    style.left="{across(pause.from, length)}%"
    style.width="{across(min(pause.to, length) - pause.from, length)}%"
  >
    if can_select {
      <button
        class="plain"
        aria-label="{pause.tier.label}: Pause from {pause.from} to {pause.to} ms"
        aria-pressed={editor.selected_pause == pause}
        on.click={selection.select_pause(pause)}
      ></button>
    }
  </span>
}

// A pacemaker that's held back by recovering tissue or a pause stays level at the top.
fn ramp(spell: Spell, wait: Int) -> Text {
  Spell { from, to, .. } = spell
  top = (F64(full) * (1.0 - progress(from, from + wait, to))).to_fixed(0)
  "{from},{full} {min(from + wait, to)},{top} {to},{top} {to},{full}"
}
