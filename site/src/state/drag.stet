// The drag that's under way. It's shown at once, but isn't stored until the editor drops it.
import ../rules/edits { Grip, shift }
import ../rules/rhythm { Rhythm }

// What's held, and how many milliseconds it is from where it was picked up.
pub data Drag { grip: Grip, ms: Int = 0 }

pub var current: Drag? = none

pub fn start(grip: Grip) { @current = Drag { grip } }

pub fn move_by(ms: Int) {
  if edit @current is some(drag) { drag.ms = ms }
}

pub fn cancel() { @current = none }

pub fn Drag.applied_to(self, take rhythm: Rhythm) -> Rhythm {
  var moved = rhythm
  shift(edit moved, @grip, @ms)
  moved
}
