// The words in which the claims about edits are stated. Each says all that differs between the
// rhythm before an edit and the rhythm after it. Nothing here runs, or calls the code that it
// judges.
import ./journeys { Key }
import ./laws { is_paused }
import ./rhythm { Delay, Impulse, Recovery, Rhythm, Tier, Track, Trim }

// `found` is the multiple of 10 ms, from `least` to `most`, that's nearest to what was wanted.
pub spec fn is_nearest(found: Int, wanted: Int, least: Int, most: Int) -> Bool {
  least <= found <= most and found % 10 == 0 and (found - min(max(wanted, least), most)).abs() <= 5
}

// Impulses may have been added at the end, so each earlier one keeps its key. All else is as it
// was.
pub spec fn only_adds(before: Rhythm, after: Rhythm) -> Bool {
  identical(after, Rhythm { ..before, impulses: after.impulses })
    and after.impulses.size >= before.impulses.size
    and every i, it in before.impulses { identical(after.impulses[i], it) }
}

// All is as it was, apart from one placed impulse.
pub spec fn only_changes_impulse(before: Rhythm, after: Rhythm, index: Int) -> Bool {
  identical(after, Rhythm { ..before, impulses: after.impulses })
    and after.impulses.size == before.impulses.size
    and 0 <= index < before.impulses.size
    and every i, it in before.impulses { i == index or identical(after.impulses[i], it) }
}

// All is as it was, apart from a placed impulse's trim on one track, or else that track's settings.
spec fn only_changes_timing(before: Rhythm, after: Rhythm, id: Key, tier: Tier) -> Bool {
  match id {
    :placed(index) => only_changes_impulse(before, after, index)
      and after.impulses[index]
        == Impulse { ..before.impulses[index], trims: after.impulses[index].trims }
      and every other: Tier {
        other == tier
          or after.impulses[index].trims.of(other) == before.impulses[index].trims.of(other)
      }
    :natural(_, _) => identical(after, Rhythm { ..before, tracks: after.tracks })
      and every other: Tier {
        other == tier or after.tracks.of(other) == before.tracks.of(other)
      }
  }
}

// One plain impulse was added, unless there were 120 already.
pub spec fn is_placed(before: Rhythm, after: Rhythm, tier: Tier, at: Int) -> Bool {
  count = before.impulses.size
  only_adds(before, after)
    and after.impulses.size == min(count + 1, 120)
    and if count < 120 {
      after.impulses[count] == Impulse { tier, at: after.impulses[count].at }
        and is_nearest(after.impulses[count].at, at, 0, before.length.ms - 10)
    }
}

pub spec fn is_moved(before: Rhythm, after: Rhythm, index: Int, ms: Int) -> Bool {
  only_changes_impulse(before, after, index)
    and after.impulses[index] == Impulse { ..before.impulses[index], at: after.impulses[index].at }
    and is_nearest(
      after.impulses[index].at,
      before.impulses[index].at + ms,
      0,
      before.length.ms - 10,
    )
}

// All is as it was, except for whether one pacemaker is paused from `from` until `to`. A rhythm's
// pauses never meet, so this says just which pauses there are.
spec fn only_sets_paused(
  before: Rhythm,
  after: Rhythm,
  tier: Tier,
  from: Int,
  to: Int,
  is_on: Bool,
) -> Bool {
  identical(after, Rhythm { ..before, pauses: after.pauses }) and every other: Tier {
    every at: Int {
      is_paused(after.pauses, other, at)
        == if other == tier and from <= at < to {
          is_on
        } else {
          is_paused(before.pauses, other, at)
        }
    }
  }
}

// The pacemaker is paused from the beat's old time until its new one, unless that would make 121
// pauses.
pub spec fn is_beat_postponed(before: Rhythm, after: Rhythm, tier: Tier, at: Int, to: Int) -> Bool {
  is_joined = any it in before.pauses { it.tier == tier and it.from <= to and at <= it.to }
  if is_joined or before.pauses.size < 120 {
    only_sets_paused(before, after, tier, at, to, true)
  } else {
    identical(after, before)
  }
}

// A pause that ended at the beat's old time now ends at its new one, or is gone if that's no later
// than its start. If there was none, an impulse was placed.
pub spec fn is_beat_advanced(before: Rhythm, after: Rhythm, tier: Tier, at: Int, to: Int) -> Bool {
  match before.pauses.first_where(it => it.tier == tier and it.to == at) {
    some(pause) => only_sets_paused(before, after, tier, max(pause.from, to), at, false)
    none => is_placed(before, after, tier, to)
  }
}

pub spec fn is_delay_set(before: Rhythm, after: Rhythm, id: Key, tier: Tier, delay: Delay) -> Bool {
  only_changes_timing(before, after, id, tier) and match id {
    :placed(index) => after.impulses[index].trims.of(tier)
      == Trim { ..before.impulses[index].trims.of(tier), delay }
    :natural(_, _) => after.tracks.of(tier) == Track { ..before.tracks.of(tier), delay }
  }
}

pub spec fn is_recovery_set(
  before: Rhythm,
  after: Rhythm,
  id: Key,
  tier: Tier,
  recovery: Recovery,
) -> Bool {
  only_changes_timing(before, after, id, tier) and match id {
    :placed(index) => after.impulses[index].trims.of(tier)
      == Trim { ..before.impulses[index].trims.of(tier), recovery }
    :natural(_, _) => after.tracks.of(tier) == Track { ..before.tracks.of(tier), recovery }
  }
}

// The timing that applies to an impulse on a track: its own trims, and otherwise the track's.
pub spec fn timing(rhythm: Rhythm, id: Key, tier: Tier) -> Track {
  track = rhythm.tracks.of(tier)
  :placed(index) = id else return track
  trim = rhythm.impulses[index].trims.of(tier)
  Track { ..track, delay: trim.delay else track.delay, recovery: trim.recovery else track.recovery }
}

// Whether one of these impulses is on this track at this time.
pub spec fn is_taken(impulses: [Impulse], tier: Tier, at: Int) -> Bool {
  any it in impulses { it.tier == tier and it.at == at }
}

// `repeated` is `original` over again, a whole number of gaps later and still on the strip.
pub spec fn is_repeat(repeated: Impulse, original: Impulse, gap: Int, length: Int) -> Bool {
  repeated == Impulse { ..original, at: repeated.at }
    and original.at < repeated.at < length
    and (repeated.at - original.at) % gap == 0
}
