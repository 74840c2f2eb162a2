// The changes that a teacher can make to the impulses of a rhythm.
import ./edit_laws {
  is_delay_set, is_moved, is_nearest, is_placed, is_recovery_set, is_repeat, is_taken, only_adds,
  timing,
}
import ./journeys { Journey, Key }
import ./rhythm {
  Delay, Impulse, Recovery, Rhythm, Tier, Time, least_delay, least_recovery, most_delay,
  most_impulses, most_recovery,
}

// Whatever is placed or dragged lands on a multiple of this many milliseconds.
pub const step = 10

// What a drag or an arrow key takes hold of. `space` is an empty spot on a track, and `natural` is
// a pacemaker's beat. `delay` and `recovery` are the handles that an impulse has in each tier.
pub type Grip =
  | space(Tier, Int)
  | natural(Tier, Int)
  | placed(Int)
  | delay(Key, Tier)
  | recovery(Key, Tier)

fn snapped(ms: Int) -> Int { (ms + step / 2).floor_div(step) * step }

pub fn nearest_time(rhythm: Rhythm, ms: Int) -> Time {
  claim result < rhythm.length.ms and result % step == 0
  claim if 0 <= ms <= rhythm.length.ms - step { (result - ms).abs() <= step / 2 }

  snapped(ms).clamp(0, rhythm.length.ms - step)
}

pub fn is_full(rhythm: Rhythm) -> Bool { rhythm.impulses.size == most_impulses }

fn has_impulse(rhythm: Rhythm, id: Key) -> Bool {
  if id is :placed(index) { 0 <= index < rhythm.impulses.size } else { true }
}

// This is far beyond any drag, and only keeps the sums from overflowing.
fn is_in_reach(ms: Int) -> Bool { -1_000_000_000 <= ms <= 1_000_000_000 }

// Does nothing if the rhythm is full.
pub fn place(edit rhythm: Rhythm, tier: Tier, at: Int) {
  claim is_placed(old rhythm, rhythm, tier, at)

  if is_full(rhythm) { return }
  rhythm.impulses.push(Impulse { tier, at: nearest_time(rhythm, at) })
}

// Copies an impulse at regular gaps to the end of the strip, except where that track has one
// already. Returns false if it had to stop because the rhythm was full.
pub fn repeat(edit rhythm: Rhythm, index: Int, gap: Int) -> Bool {
  require has_impulse(rhythm, :placed(index)) and gap > 0 and is_in_reach(gap)

  claim never panics

  spec first = old rhythm.impulses[index]
  claim only_adds(old rhythm, rhythm)
  claim every i in old rhythm.impulses.size..rhythm.impulses.size {
    is_repeat(rhythm.impulses[i], first, gap, rhythm.length.ms)
      and not is_taken(rhythm.impulses[..i], first.tier, rhythm.impulses[i].at)
  }

  claim if result {
    every at in first.at..rhythm.length.ms {
      if (at - first.at) % gap == 0 { is_taken(rhythm.impulses, first.tier, at) }
    }
  } else {
    rhythm.impulses.size == 120
  }

  original = copy rhythm.impulses[index]
  for at in original.at + gap..rhythm.length.ms by gap {
    invariant at > first.at and (at - first.at) % gap == 0

    if rhythm.impulses.any(other => other.tier == original.tier and other.at == at) { continue }
    if is_full(rhythm) { return false }
    rhythm.impulses.push(Impulse { ..original, at })
  }

  true
}

pub fn delay_of(rhythm: Rhythm, id: Key, tier: Tier) -> Delay {
  claim result == timing(rhythm, id, tier).delay

  usual = rhythm.tracks.of(tier).delay
  if id is :placed(index) { rhythm.impulses[index].trims.of(tier).delay else usual } else { usual }
}

pub fn recovery_of(rhythm: Rhythm, id: Key, tier: Tier) -> Recovery {
  claim result == timing(rhythm, id, tier).recovery

  usual = rhythm.tracks.of(tier).recovery
  if id is :placed(index) {
    rhythm.impulses[index].trims.of(tier).recovery else usual
  } else {
    usual
  }
}

// A placed impulse is trimmed by itself. A pacemaker's beat has no timing of its own, so trimming
// one trims its track.
pub fn set_delay(edit rhythm: Rhythm, id: Key, tier: Tier, delay: Delay) {
  require has_impulse(rhythm, id)

  claim never panics
  claim is_delay_set(old rhythm, rhythm, id, tier, delay)

  match id {
    :placed(index) => rhythm.impulses[index].trims.of(tier).delay = delay
    :natural(_, _) => rhythm.tracks.of(tier).delay = delay
  }
}

pub fn set_recovery(edit rhythm: Rhythm, id: Key, tier: Tier, recovery: Recovery) {
  require has_impulse(rhythm, id)

  claim never panics
  claim is_recovery_set(old rhythm, rhythm, id, tier, recovery)

  match id {
    :placed(index) => rhythm.impulses[index].trims.of(tier).recovery = recovery
    :natural(_, _) => rhythm.tracks.of(tier).recovery = recovery
  }
}

// Moves what's gripped by some milliseconds. A pacemaker can't be told when to fire, so moving one
// of its beats places an impulse at the new time.
pub fn shift(edit rhythm: Rhythm, grip: Grip, ms: Int) {
  require is_in_reach(ms) and match grip {
    :space(_, at) | :natural(_, at) => is_in_reach(at)
    :placed(index) => has_impulse(rhythm, :placed(index))
    :delay(id, _) | :recovery(id, _) => has_impulse(rhythm, id)
  }

  claim never panics

  // Only what's gripped changes, by as much as it was moved. Under half a step is no move at all.
  spec before = old rhythm
  claim match grip {
    :space(tier, at) => is_placed(before, rhythm, tier, at + ms)
    _ if -5 <= ms < 5 => identical(rhythm, before)
    :natural(tier, at) => is_placed(before, rhythm, tier, at + ms)
    :placed(index) => is_moved(before, rhythm, index, ms)
    :delay(id, tier) => {
      delay = timing(rhythm, id, tier).delay
      is_delay_set(before, rhythm, id, tier, delay)
        and is_nearest(delay, timing(before, id, tier).delay + ms, least_delay, most_delay)
    }
    :recovery(id, tier) => {
      recovery = timing(rhythm, id, tier).recovery
      is_recovery_set(before, rhythm, id, tier, recovery)
        and is_nearest(
          recovery,
          timing(before, id, tier).recovery + ms,
          least_recovery,
          most_recovery,
        )
    }
  }

  if snapped(ms) == 0 and grip is not :space(_, _) { return }
  match grip {
    :space(tier, at) | :natural(tier, at) => place(edit rhythm, tier, at + ms)
    :placed(index) =>
      rhythm.impulses[index].at = nearest_time(rhythm, rhythm.impulses[index].at + ms)
    :delay(id, tier) => {
      delay = snapped(delay_of(rhythm, id, tier) + ms).clamp(least_delay, most_delay)
      set_delay(edit rhythm, id, tier, delay)
    }
    :recovery(id, tier) => {
      recovery = snapped(recovery_of(rhythm, id, tier) + ms).clamp(least_recovery, most_recovery)
      set_recovery(edit rhythm, id, tier, recovery)
    }
  }
}

// What's taken hold of when an impulse is picked up.
pub fn grip_on(journey: Journey) -> Grip {
  if journey.id is :placed(index) { :placed(index) } else { :natural(journey.tier, journey.at) }
}
