// The words in which the claims about journeys are stated, and what those claims mean for the
// teacher. Nothing here runs.
import ./conduction { conduct }
import ./journeys { Journey, Key, find_journeys }
import ./laws { came_from_origin, came_through, circles, comes_back }
import ./rhythm { Rhythm, tier_of }
import ./timeline { Activation, Arrival, Stall, Timeline }

// The key of the impulse that an activation began. A pacemaker's beats are numbered in turn.
pub spec fn key_at(activations: [Activation], origin: Int) -> Key? {
  tier = try tier_of(activations[origin].tissue)
  match activations[origin].source {
    :placed(index) => :placed(index)
    else => :natural(
      tier,
      activations[..origin].count(it => it.tissue == tier.tissue and it.source == :pacemaker),
    )
  }
}

// A journey has the track, the time and the key of its origin. If it has no origin, they're those
// of its only stall, which is that of a placed impulse.
pub spec fn starts_truly(timeline: Timeline, journey: Journey) -> Bool {
  match journey.origin {
    some(origin) => 0 <= origin < timeline.activations.size
      and timeline.activations[origin].source is not :conducted(_)
      and journey.tier.tissue == timeline.activations[origin].tissue
      and journey.at == timeline.activations[origin].start
      and journey.id == key_at(timeline.activations, origin)
    none => journey.id is :placed(index)
      and journey.stalls.size == 1
      and timeline.stalls.has(journey.stalls[0])
      and journey.stalls[0].arrival
        == Arrival { tissue: journey.tier.tissue, at: journey.at, source: :placed(index) }
  }
}

// The stalls of an impulse that got started at `origin`.
pub spec fn stalls_on_the_way(timeline: Timeline, origin: Int) -> [Stall] {
  timeline.stalls.filter(
    it => it.arrival.source is :conducted(parent) and timeline.activations[parent].origin == origin
  )
}

pub spec fn has_key(journeys: [Journey], id: Key) -> Bool {
  any it in journeys { it.id == id }
}

pub proof fn keys_differ(timeline: Timeline, i: Int, j: Int) {
  require 0 <= i < j < timeline.activations.size
  require timeline.activations[i].source is not :conducted(_)

  claim key_at(timeline.activations, i) != key_at(timeline.activations, j)
}

// Each impulse that's placed on the strip has just one journey, and so one marker and one row.
// That's on the track and at the time where it was placed. One that's past the end has none.
pub proof fn placed_once(rhythm: Rhythm, index: Int) {
  require 0 <= index < rhythm.impulses.size

  spec impulse = rhythm.impulses[index]
  claim if conduct(rhythm) returns timeline and find_journeys(timeline) returns found {
    found.count(it => it.id == :placed(index))
        == (if impulse.at < rhythm.length.ms { 1 } else { 0 })
      and every it in found {
        if it.id == :placed(index) { it.tier == impulse.tier and it.at == impulse.at }
      }
  }
}

// Nothing is shown that isn't on the strip, or that nobody placed and no pacemaker could fire.
pub proof fn none_invented(rhythm: Rhythm) {
  claim if conduct(rhythm) returns timeline and find_journeys(timeline) returns found {
    every it in found {
      0 <= it.at < rhythm.length.ms and match it.id {
        :placed(index) => 0 <= index < rhythm.impulses.size
        :natural(tier, _) => tier == it.tier and rhythm.tracks.of(tier).has_pacemaker
      }
    }
  }
}

// An impulse is said to re-enter just if it activates tissue that it has already come through.
pub proof fn re_enters_truly(timeline: Timeline, journey: Journey, origin: Int) {
  require journey.origin == origin and starts_truly(timeline, journey)
  require journey.activations == timeline.activations.filter(it => it.origin == journey.origin)

  spec beats = timeline.activations
  claim journey.re_enters() == any j, it in beats { it.origin == origin and comes_back(beats, j) }

  spec home = journey.tier.tissue
  spec returns_home = any k in origin + 1..beats.size {
    beats[k].origin == origin and beats[k].tissue == home
  }

  counts_returns(timeline, origin, beats.size)
  prove journey.count_of(home) == beats.count(it => it.origin == origin and it.tissue == home)

  // The code looks for a return to the first track. That's a coming back, and any other includes
  // one.
  prove journey.re_enters() == returns_home
  prove every k in origin + 1..beats.size {
    if beats[k].origin == origin and beats[k].tissue == home { comes_back(beats, k) }
  } by {
    came_from_origin(timeline, k)
  }

  prove every j, it in beats {
    every i in 0..j {
      if it.origin == origin and beats[i].tissue == it.tissue and came_through(beats, j, i) {
        returns_home
      }
    }
  } by {
    circles(timeline, i, j)
  }
}

// Among the first `count` activations, an impulse has more than one where it began just if it has
// one there after its origin.
proof fn counts_returns(timeline: Timeline, origin: Int, count: Int) {
  require 0 <= origin < timeline.activations.size and 0 <= count <= timeline.activations.size
  require timeline.activations[origin].source is not :conducted(_)

  spec beats = timeline.activations
  spec home = beats[origin].tissue
  spec found = beats[..count].count(it => it.origin == origin and it.tissue == home)
  claim (found > 0) == (count > origin)
  claim (found > 1)
    == any k in origin + 1..count { beats[k].origin == origin and beats[k].tissue == home }

  decreases count

  if count > 0 { counts_returns(timeline, origin, count - 1) }
}
