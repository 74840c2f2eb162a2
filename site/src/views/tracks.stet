// The settings of the three tracks.
import ../rules/measurements { per_minute }
import ../rules/rhythm {
  Gate, Tier, Track, least_delay, least_recovery, least_wait, most_delay, most_recovery,
  most_slowing, most_wait,
}
import ../rules/timeline { cycle }
import ../state/editor
import ./slider { Slider }

pub view Tracks() {
  <div class="tracks">
    for tier in Tier.all {
      <Settings tier={tier} track={editor.rhythm.tracks.of(tier)}/>
    }
  </div>
}

view Settings(tier: Tier, track: Track) {
  live cycle_ms = cycle(tier, track)

  fn slide(name: Str, set: fn(edit Track)) {
    editor.change(it => set(edit it.tracks.of(tier)), run: "{tier.name} {name}")
  }

  <section class="panel {tier.name}" aria-label={tier.label}>
    <header>
      <h2>{tier.label}</h2>
      <label class="switch">
        "Pacemaker"
        <input
          type="checkbox"
          role="switch"
          aria-label="{tier.label}: Pacemaker"
          checked={track.has_pacemaker}
          on.change={editor.change(it => it.tracks.of(tier).has_pacemaker = checked)}
        />
      </label>
    </header>
    <Slider
      label="Pacemaker waits"
      owner={tier.label}
      ms={track.wait}
      least={least_wait}
      most={most_wait}
      detail="{per_minute(1, @cycle_ms)}/min"
      note={if @cycle_ms > track.wait { "Recovery holds the rate down." } else { "" }}
      is_disabled={not track.has_pacemaker}
      on.slide={slide("wait", it => it.wait = value)}
    />
    <Slider
      label="Conduction delay"
      owner={tier.label}
      ms={track.delay}
      least={least_delay}
      most={most_delay}
      on.slide={slide("delay", it => it.delay = value)}
    />
    <Slider
      label="Recovery period"
      owner={tier.label}
      ms={track.recovery}
      least={least_recovery}
      most={most_recovery}
      on.slide={slide("recovery", it => it.recovery = value)}
    />
    <Slider
      label="Slowing when tired"
      owner={tier.label}
      ms={track.slowing}
      least={0}
      most={most_slowing}
      detail="up to"
      on.slide={slide("slowing", it => it.slowing = value)}
    />
  </section>
}

pub view GateChoice() {
  <label class="choice">
    "A–AV gate"
    <select value={editor.rhythm.gate} on.change={editor.change(it => it.gate = value)}>
      for gate in Gate.all { <option value={gate.name}>{gate.label}</option> }
    </select>
  </label>
}

pub view LengthChoice() {
  <label class="choice">
    "Length"
    <select value={editor.rhythm.length} on.change={editor.change(it => it.length = value)}>
      for length in rhythm.Length.all {
        <option value={length.name}>"{length.ms / 1000} s"</option>
      }
    </select>
  </label>
}
