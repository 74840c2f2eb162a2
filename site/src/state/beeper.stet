// The short tone of a bedside monitor.
import browser

// A browser allows sound only after a click or a key press, so this is made for the first beep.
var audio: AudioContext? = none

pub fn beep() {
  if @audio is none and window.supports("AudioContext") { @audio = AudioContext() }
  context = @audio else return
  now = context.current_time
  tone = OscillatorNode(context, frequency: 830.0)
  volume = GainNode(context)
  volume.gain.set_value_at_time(0.15, now)
  volume.gain.exponential_ramp_to_value_at_time(0.001, now + 0.15)
  tone.connect(volume)
  volume.connect(context.destination)
  tone.start(now)
  tone.stop(now + 0.15)
}
