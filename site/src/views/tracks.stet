// The settings of the three tracks, and of the pathway.
import ../rules/measurements { per_minute }
import ../rules/rhythm {
  Gate, Pathway, Tier, Track, Ways, least_delay, least_recovery, least_wait, most_delay,
  most_recovery, most_slowing, most_wait,
}
import ../rules/timeline { cycle }
import ../state/editor
import ./slider { Slider }

pub view Tracks() {
  <div class="tracks">
    <div class="tiers">
      for tier in Tier.all {
        <Settings tier={tier} track={editor.rhythm.tracks.of(tier)}/>
      }
    </div>
    <PathwaySettings pathway={editor.rhythm.pathway}/>
  </div>
}

view Settings(tier: Tier, track: Track) {
  live cycle_ms = cycle(tier, track)

  fn slide(name: Str, set: fn(edit Track)) {
    editor.change(it => set(edit it.tracks.of(tier)), run: "{tier.name} {name}")
  }

  <section class="panel {tier.name}" aria-label={tier.label}>
    <header>
      <h2>{tier.label}</h2>
      <label class="switch">
        "Pacemaker"
        <input
          type="checkbox"
          role="switch"
          aria-label="{tier.label}: Pacemaker"
          checked={track.has_pacemaker}
          on.change={editor.change(it => it.tracks.of(tier).has_pacemaker = checked)}
        />
      </label>
    </header>
    <Slider
      label="Pacemaker waits"
      owner={tier.label}
      ms={track.wait}
      least={least_wait}
      most={most_wait}
      detail="{per_minute(1, @cycle_ms)}/min"
      note={if @cycle_ms > track.wait { "Recovery holds the rate down." } else { "" }}
      is_disabled={not track.has_pacemaker}
      on.slide={slide("wait", it => it.wait = value)}
    />
    <Slider
      label="Conduction delay"
      owner={tier.label}
      ms={track.delay}
      least={least_delay}
      most={most_delay}
      on.slide={slide("delay", it => it.delay = value)}
    />
    <Slider
      label="Recovery period"
      owner={tier.label}
      ms={track.recovery}
      least={least_recovery}
      most={most_recovery}
      on.slide={slide("recovery", it => it.recovery = value)}
    />
    <Slider
      label="Slowing when tired"
      owner={tier.label}
      ms={track.slowing}
      least={0}
      most={most_slowing}
      detail="up to"
      on.slide={slide("slowing", it => it.slowing = value)}
    />
  </section>
}

view PathwaySettings(pathway: Pathway) {
  <section class="panel pathway" aria-label="Extra pathway">
    <header>
      <h2>"Extra pathway"</h2>
      <select
        aria-label="Extra pathway: Conducts"
        value={pathway.ways}
        on.change={editor.change(it => it.pathway.ways = value)}
      >
        for ways in Ways.all { <option value={ways.name}>{ways.label}</option> }
      </select>
    </header>
    <Slider
      label="Conduction delay"
      owner="Extra pathway"
      ms={pathway.delay}
      least={least_delay}
      most={most_delay}
      is_disabled={pathway.ways == :off}
      on.slide={editor.change(it => it.pathway.delay = value, run: "pathway delay")}
    />
    <Slider
      label="Recovery period"
      owner="Extra pathway"
      ms={pathway.recovery}
      least={least_recovery}
      most={most_recovery}
      is_disabled={pathway.ways == :off}
      on.slide={editor.change(it => it.pathway.recovery = value, run: "pathway recovery")}
    />
  </section>
}

pub view GateChoice() {
  <label class="choice">
    "A–AV gate"
    <select value={editor.rhythm.gate} on.change={editor.change(it => it.gate = value)}>
      for gate in Gate.all { <option value={gate.name}>{gate.label}</option> }
    </select>
  </label>
}

pub view LengthChoice() {
  <label class="choice">
    "Length"
    <select value={editor.rhythm.length} on.change={editor.change(it => it.length = value)}>
      for length in rhythm.Length.all {
        <option value={length.name}>"{length.ms / 1000} s"</option>
      }
    </select>
  </label>
}
