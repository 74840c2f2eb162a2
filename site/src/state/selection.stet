// Which impulse or pause is selected, and how that follows a move.
import ../rules/journeys { Journey, Key }
import ../rules/rhythm { Pause, Rhythm, Tier }

// A pause is known by its pacemaker and its start, which stay the same while its end is moved.
pub type Choice = impulse(Key) | pause(Tier, Int)

var chosen: Choice? = none

pub fn select(id: Key) { @chosen = :impulse(id) }
pub fn select_pause(pause: Pause) { @chosen = :pause(pause.tier, pause.from) }
pub fn clear() { @chosen = none }

// What's selected if a move changes the rhythm from `before` to `after`, which has these journeys.
// If a postponed beat no longer fires, its key has passed to a later beat, so its pause is selected
// in its place.
pub fn after_move(before: Rhythm, after: Rhythm, journeys: [Journey]) -> Choice? {
  if after.impulses.size > before.impulses.size { return :impulse(:placed(before.impulses.size)) }
  pause = after.pauses.first_where(it => not before.pauses.has(it)) else return @chosen
  if journeys.any(it => it.ends(pause)) and @chosen is some(:impulse(_)) { return @chosen }
  :pause(pause.tier, pause.from)
}

pub fn follow_move(before: Rhythm, after: Rhythm, journeys: [Journey]) {
  @chosen = after_move(before, after, journeys)
}
