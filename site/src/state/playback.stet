// The playhead, which the heart and the trace both follow.
import ./beeper
import ./editor

pub table Speed | label: Str  | factor: F64 {
  full          | "Real time" | 1.0
  half          | "½ speed"   | 0.5
  quarter       | "¼ speed"   | 0.25
  tenth         | "⅒ speed"   | 0.1
}

// The page opens in the middle of a beat, so that the heart has something to show.
var position = 1010.0

pub var is_playing = false
pub var speed = Speed.half
pub var has_sound = false
pub live now = @position.floor().to_int_clamped(0, editor.length - 1)

pub fn toggle() { @is_playing = not @is_playing }
pub fn pause() { @is_playing = false }
pub fn set_speed(chosen: Speed) { @speed = chosen }

pub fn toggle_sound() {
  @has_sound = not @has_sound
  if @has_sound { beeper.beep() }
}

pub fn seek(time: Int) {
  pause()
  @position = F64(time.clamp(0, editor.length - 1))
}

task play {
  run while @is_playing

  var last_frame = await Window.next_frame()
  loop {
    frame = await Window.next_frame()

    // A hidden tab gets no frames, so a long gap counts as a short one.
    advance(min(frame - last_frame, 100.0) * @speed.factor)
    last_frame = frame
  }
}

fn advance(ms: F64) {
  (from, to) = (@position, @position + ms)
  @position = if to < F64(editor.length) { to } else { 0.0 }
  has_beat =
    editor.timeline.activations.any(it => it.tissue == :ventricles and from <= F64(it.start) < to)
  if has_beat and @has_sound { beeper.beep() }
}
