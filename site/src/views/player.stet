// The heart, what each of its tissues is doing, and the controls that play it.
import icons { Icon }
import ../rules/moment { has_just_stalled, phase }
import ../rules/rhythm { Tier, Tissue }
import ../state/editor
import ../state/playback { Speed }
import ./geometry { across, time_under }
import ./heart { Heart }
import ./paper { Paper }

pub view Player() {
  <section class="panel player" aria-label="The heart">
    <Heart timeline={editor.timeline} time={playback.now}/>
    <div class="readout">
      <p class="clock">"{playback.now} ms"</p>
      for tier in Tier.all { <Phase tissue={tier.tissue} label={tier.label}/> }
      if editor.rhythm.pathway.ways != :off { <Phase tissue={:pathway} label="Extra pathway"/> }
    </div>
    <input
      type="range"
      aria-label="Playhead"
      min="0"
      max={editor.length - 1}
      step="10"
      value={playback.now}
      on.input={playback.seek(value)}
    />
    <Transport/>
  </section>
}

view Phase(tissue: Tissue, label: Str) {
  live now = phase(editor.timeline, tissue, playback.now)

  <p class="phase {tissue.name} is-{@now.name}">
    <b>{label}</b>
    <span>
      {@now.label}
      if has_just_stalled(editor.timeline, tissue, playback.now) { <em>" · stall"</em> }
    </span>
  </p>
}

view Transport() {
  <div class="transport">
    <button class="primary" data-tip="Play or pause" data-tip-keys="P" on.click={playback.toggle()}>
      if playback.is_playing {
        <Icon name={icons.pause}/>"Pause"
      } else {
        <Icon name={icons.play}/>"Play"
      }
    </button>
    <select aria-label="Speed" value={playback.speed} on.change={playback.set_speed(value)}>
      for speed in Speed.all { <option value={speed.name}>{speed.label}</option> }
    </select>
    <button
      class="ghost icon"
      aria-label="Sound"
      data-tip="Beep at each QRS"
      aria-pressed={playback.has_sound}
      on.click={playback.toggle_sound()}
    >
      <Icon name={if playback.has_sound { icons.volume_2 } else { icons.volume_x }}/>
    </button>
  </div>
}

// Pressing or dragging on the trace moves the playhead.
pub view ScrubbablePaper() {
  var is_held = false

  <div
    id="scrubber"
    on.pointerdown={
      @is_held = event.button == 0
      if @is_held { playback.seek(time_under(event, editor.length)) }
    }
    on.pointermove={if @is_held { playback.seek(time_under(event, editor.length)) }}
    on.pointerup={@is_held = false}
    on.pointercancel={@is_held = false}
  >
    <Paper timeline={editor.timeline} highlighted={editor.selected}/>
  </div>
}

// While the rhythm plays, what's still to come is veiled, so the trace seems to be written.
pub view Playhead() {
  <div class="playhead-track">
    <div
      class="playhead"
      class.playing={playback.is_playing}
      style.left="{across(playback.now, editor.length)}%"
    ></div>
  </div>
}
