// The changes that a teacher can make to the impulses and the pauses of a rhythm.
import ./edit_laws {
  is_beat_advanced, is_beat_postponed, is_delay_set, is_moved, is_nearest, is_placed,
  is_recovery_set, is_repeat, is_taken, only_adds, timing,
}
import ./journeys { Journey, Key }
import ./laws { is_paused }
import ./rhythm {
  are_apart, Delay, Impulse, Pause, Recovery, Rhythm, Tier, Time, least_delay, least_recovery,
  most_delay, most_impulses, most_pauses, most_recovery,
}

// Whatever is placed or dragged lands on a multiple of this many milliseconds.
pub const step = 10

// What a drag or an arrow key takes hold of. `space` is an empty spot on a track. `natural` is a
// moment at which a pacemaker may fire, which is one of its beats or the end of one of its pauses.
// `delay` and `recovery` are the handles that an impulse has in each tier.
pub type Grip =
  | space(Tier, Int)
  | natural(Tier, Time)
  | placed(Int)
  | delay(Key, Tier)
  | recovery(Key, Tier)

// An edit that needs room returns the limit that stopped it, or none if it fitted.
pub table Limit | most: Int     | things: Str {
  impulses      | most_impulses | "placed impulses"
  pauses        | most_pauses   | "pauses"
}

fn snapped(ms: Int) -> Int { (ms + step / 2).floor_div(step) * step }

pub fn nearest_time(rhythm: Rhythm, ms: Int) -> Time {
  claim is_nearest(result, ms, 0, rhythm.length.ms - 10)

  snapped(ms).clamp(0, rhythm.length.ms - step)
}

fn is_full(rhythm: Rhythm) -> Bool { rhythm.impulses.size == most_impulses }

fn has_impulse(rhythm: Rhythm, id: Key) -> Bool {
  if id is :placed(index) { 0 <= index < rhythm.impulses.size } else { true }
}

// This is far beyond any drag, and only keeps the sums from overflowing.
fn is_in_reach(ms: Int) -> Bool { -1_000_000_000 <= ms <= 1_000_000_000 }

pub fn place(edit rhythm: Rhythm, tier: Tier, at: Int) -> Limit? {
  claim is_placed(old rhythm, rhythm, tier, at)

  if is_full(rhythm) { return :impulses }
  rhythm.impulses.push(Impulse { tier, at: nearest_time(rhythm, at) })
  none
}

// The new pause takes in any that it meets. It needs room only if it meets none.
fn add_pause(edit rhythm: Rhythm, pause: Pause) -> Limit? {
  claim never panics
  claim result is none or identical(rhythm, old rhythm)
  claim result is none or (result == :pauses and rhythm.pauses.size == 120)
  claim is_beat_postponed(old rhythm, rhythm, pause.tier, pause.from, pause.to)

  var joined = pause, others = List<Pause>()
  for i, other in rhythm.pauses {
    invariant joined.tier == pause.tier and others.size <= i
    invariant (others.size < i) == any it in rhythm.pauses[..i] { it.meets(pause) }
    invariant others.size < i or joined == pause
    invariant are_apart(others)
    invariant every it in others { not it.meets(joined) and rhythm.pauses[..i].has(it) }
    invariant every tier: Tier {
      every at: Int {
        (is_paused(others, tier, at) or (tier == pause.tier and joined.from <= at < joined.to))
          == (is_paused(rhythm.pauses[..i], tier, at)
            or (tier == pause.tier and pause.from <= at < pause.to))
      }
    }

    if other.meets(joined) {
      joined = Pause { ..pause, from: min(joined.from, other.from), to: max(joined.to, other.to) }
    } else {
      others.push(other)
    }
  }

  if others.size == most_pauses { return :pauses }
  others.insert(others.count(other => other.from < joined.from), joined)
  rhythm.pauses = others
  none
}

// A beat that's moved later pauses its pacemaker.
fn postpone(edit rhythm: Rhythm, tier: Tier, at: Time, to: Time) -> Limit? {
  claim is_beat_postponed(old rhythm, rhythm, tier, at, to)

  // A beat in the strip's last step has nowhere later to land.
  if to <= at { return none }
  add_pause(edit rhythm, Pause { tier, from: at, to })
}

// A pacemaker can't be made to fire early, so an impulse is placed instead, unless the beat only
// has a pause to shorten.
fn advance(edit rhythm: Rhythm, tier: Tier, at: Time, to: Time) -> Limit? {
  proved require to < at or at == 0

  claim is_beat_advanced(old rhythm, rhythm, tier, at, to)

  index = rhythm.pauses.find_where(it => it.tier == tier and it.to == at)
    else return place(edit rhythm, tier, to)
  if to > rhythm.pauses[index].from {
    rhythm.pauses[index].to = to
  } else {
    _ = rhythm.pauses.remove(index)
  }

  none
}

// Copies an impulse at regular gaps to the end of the strip, except where that track has one
// already. It stops early if the rhythm gets full.
pub fn repeat(edit rhythm: Rhythm, index: Int, gap: Int) -> Limit? {
  require has_impulse(rhythm, :placed(index)) and gap > 0 and is_in_reach(gap)

  claim never panics

  spec first = old rhythm.impulses[index]
  claim only_adds(old rhythm, rhythm)
  claim every i in old rhythm.impulses.size..rhythm.impulses.size {
    is_repeat(rhythm.impulses[i], first, gap, rhythm.length.ms)
      and not is_taken(rhythm.impulses[..i], first.tier, rhythm.impulses[i].at)
  }

  claim if result is none {
    every at in first.at..rhythm.length.ms {
      if (at - first.at) % gap == 0 { is_taken(rhythm.impulses, first.tier, at) }
    }
  } else {
    result == :impulses and rhythm.impulses.size == 120
  }

  original = copy rhythm.impulses[index]
  for at in original.at + gap..rhythm.length.ms by gap {
    invariant at > first.at and (at - first.at) % gap == 0

    if rhythm.impulses.any(other => other.tier == original.tier and other.at == at) { continue }
    if is_full(rhythm) { return :impulses }
    rhythm.impulses.push(Impulse { ..original, at })
  }

  none
}

pub fn delay_of(rhythm: Rhythm, id: Key, tier: Tier) -> Delay {
  claim result == timing(rhythm, id, tier).delay

  usual = rhythm.tracks.of(tier).delay
  if id is :placed(index) { rhythm.impulses[index].trims.of(tier).delay else usual } else { usual }
}

pub fn recovery_of(rhythm: Rhythm, id: Key, tier: Tier) -> Recovery {
  claim result == timing(rhythm, id, tier).recovery

  usual = rhythm.tracks.of(tier).recovery
  if id is :placed(index) {
    rhythm.impulses[index].trims.of(tier).recovery else usual
  } else {
    usual
  }
}

// A placed impulse is trimmed by itself. A pacemaker's beat has no timing of its own, so trimming
// one trims its track.
pub fn set_delay(edit rhythm: Rhythm, id: Key, tier: Tier, delay: Delay) {
  require has_impulse(rhythm, id)

  claim never panics
  claim is_delay_set(old rhythm, rhythm, id, tier, delay)

  match id {
    :placed(index) => rhythm.impulses[index].trims.of(tier).delay = delay
    :natural(_, _) => rhythm.tracks.of(tier).delay = delay
  }
}

pub fn set_recovery(edit rhythm: Rhythm, id: Key, tier: Tier, recovery: Recovery) {
  require has_impulse(rhythm, id)

  claim never panics
  claim is_recovery_set(old rhythm, rhythm, id, tier, recovery)

  match id {
    :placed(index) => rhythm.impulses[index].trims.of(tier).recovery = recovery
    :natural(_, _) => rhythm.tracks.of(tier).recovery = recovery
  }
}

// Moves what's gripped by some milliseconds. That may need room for an impulse or a pause.
pub fn shift(edit rhythm: Rhythm, grip: Grip, ms: Int) -> ignorable Limit? {
  require is_in_reach(ms) and match grip {
    :space(_, at) => is_in_reach(at)
    :natural(_, _) => true
    :placed(index) => has_impulse(rhythm, :placed(index))
    :delay(id, _) | :recovery(id, _) => has_impulse(rhythm, id)
  }

  claim never panics

  // Only what's gripped changes, by as much as it was moved. Under half a step is no move at all.
  spec before = old rhythm
  claim match grip {
    :space(tier, at) => is_placed(before, rhythm, tier, at + ms)
    _ if -5 <= ms < 5 => identical(rhythm, before)
    :natural(tier, at) => any to: Time {
      is_nearest(to, at + ms, 0, before.length.ms - 10)
        and if ms > 0 {
          is_beat_postponed(before, rhythm, tier, at, to)
        } else {
          is_beat_advanced(before, rhythm, tier, at, to)
        }
    }
    :placed(index) => is_moved(before, rhythm, index, ms)
    :delay(id, tier) => {
      delay = timing(rhythm, id, tier).delay
      is_delay_set(before, rhythm, id, tier, delay)
        and is_nearest(delay, timing(before, id, tier).delay + ms, least_delay, most_delay)
    }
    :recovery(id, tier) => {
      recovery = timing(rhythm, id, tier).recovery
      is_recovery_set(before, rhythm, id, tier, recovery)
        and is_nearest(
          recovery,
          timing(before, id, tier).recovery + ms,
          least_recovery,
          most_recovery,
        )
    }
  }

  // A move that's refused changes nothing, and the limit that it names has been reached.
  claim result is none or identical(rhythm, before)
  claim if result == :impulses { before.impulses.size == 120 }
  claim if result == :pauses { before.pauses.size == 120 }

  if snapped(ms) == 0 and grip is not :space(_, _) { return none }
  match grip {
    :space(tier, at) => return place(edit rhythm, tier, at + ms)
    :natural(tier, at) => {
      to = nearest_time(rhythm, at + ms)
      return if ms > 0 {
        postpone(edit rhythm, tier, at, to)
      } else {
        advance(edit rhythm, tier, at, to)
      }
    }
    :placed(index) =>
      rhythm.impulses[index].at = nearest_time(rhythm, rhythm.impulses[index].at + ms)
    :delay(id, tier) => {
      delay = snapped(delay_of(rhythm, id, tier) + ms).clamp(least_delay, most_delay)
      set_delay(edit rhythm, id, tier, delay)
    }
    :recovery(id, tier) => {
      recovery = snapped(recovery_of(rhythm, id, tier) + ms).clamp(least_recovery, most_recovery)
      set_recovery(edit rhythm, id, tier, recovery)
    }
  }

  none
}

// What's taken hold of when an impulse is picked up.
pub fn grip_on(journey: Journey) -> Grip {
  if journey.id is :placed(index) { :placed(index) } else { :natural(journey.tier, journey.at) }
}

// Moving a beat that fires at a pause's end moves that end. `shift` goes by the time alone, so the
// same grip moves it when no beat fires there.
pub fn grip_on_end(pause: Pause) -> Grip { :natural(pause.tier, pause.to) }
