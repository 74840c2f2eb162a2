// The words in which a timeline's claims are stated, and what follows from those claims. Nothing
// here runs, and nothing here calls the code that it judges.
import ./rhythm { Pause, PerTier, Rhythm, Tier, Tissue, Track, Trim, tier_of }
import ./timeline { Activation, Arrival, Source, Stall, Timeline }

spec fn is_chamber(tissue: Tissue) -> Bool { tissue is :atria | :ventricles }

// The junction and the pathway each join the two chambers, so the four make a ring.
pub spec fn are_neighbors(a: Tissue, b: Tissue) -> Bool { is_chamber(a) != is_chamber(b) }

// Whether the pathway takes an impulse from this chamber.
spec fn takes(rhythm: Rhythm, from: Tissue) -> Bool {
  match rhythm.pathway.ways {
    :off => false
    :both_ways => true
    :down_only => from == :atria
    :up_only => from == :ventricles
  }
}

// An activation hands its impulse on to neighboring tissue, but never back where it came from, nor
// to a pathway that doesn't take it.
pub spec fn leads_to(
  rhythm: Rhythm,
  activations: [Activation],
  parent: Int,
  tissue: Tissue,
) -> Bool {
  are_neighbors(activations[parent].tissue, tissue)
    and (tissue != :pathway or takes(rhythm, activations[parent].tissue))
    and match activations[parent].source {
      :conducted(before) => 0 <= before < parent and activations[before].tissue != tissue
      else => true
    }
}

// Whether an impulse from this source may reach this tissue at this time, after the first `count`
// activations. For a pacemaker, all that this asks is that it's switched on.
pub spec fn has_cause(
  rhythm: Rhythm,
  activations: [Activation],
  count: Int,
  tissue: Tissue,
  at: Int,
  source: Source,
) -> Bool {
  match source {
    :pacemaker => tier_of(tissue) is some(tier)
      and rhythm.tracks.of(tier).has_pacemaker
      and at >= rhythm.tracks.of(tier).wait
    :placed(index) => 0 <= index < rhythm.impulses.size
      and rhythm.impulses[index].tier.tissue == tissue
      and rhythm.impulses[index].at == at
    :conducted(parent) => 0 <= parent < count
      and activations[parent].crossed == at
      and leads_to(rhythm, activations, parent, tissue)
  }
}

// A placed impulse's trims are for its first crossing of each track. No other crossing has any.
spec fn trim_set(rhythm: Rhythm, activations: [Activation], index: Int, tier: Tier) -> Trim {
  origin = activations[index].origin
  is_first = every it in activations[..index] { it.origin != origin or it.tissue != tier.tissue }
  match activations[origin].source {
    :placed(placed) if is_first => rhythm.impulses[placed].trims.of(tier)
    else => Trim {}
  }
}

// The recovery period that the teacher set for an activation.
pub spec fn recovery_set(rhythm: Rhythm, activations: [Activation], index: Int) -> Int {
  tier = tier_of(activations[index].tissue) else return rhythm.pathway.recovery
  trim_set(rhythm, activations, index, tier).recovery else rhythm.tracks.of(tier).recovery
}

// The last of the first `count` activations that's of this tissue.
pub spec fn previous(activations: [Activation], count: Int, tissue: Tissue) -> Activation? {
  activations[..count].last_where(it => it.tissue == tissue)
}

// A crossing takes the delay that was set, and 70 ms more in the lower chambers unless it comes
// from the junction. A track's slowing is added to that, and fades evenly over the first 400 ms of
// rest.
pub spec fn crossing_time(rhythm: Rhythm, activations: [Activation], index: Int) -> Int {
  Activation { tissue, start, source, .. } = activations[index]
  tier = tier_of(tissue) else return rhythm.pathway.delay
  rest = if previous(activations, index, tissue) is some(last) {
    start - last.recovered
  } else {
    400
  }

  is_from_junction = source is :conducted(parent) and activations[parent].tissue == :junction
  (trim_set(rhythm, activations, index, tier).delay else rhythm.tracks.of(tier).delay)
    + (if tier == :ventricles and not is_from_junction { 70 } else { 0 })
    + rhythm.tracks.of(tier).slowing * max(400 - rest, 0) / 400
}

// A pacemaker's cycle is the longer of its wait and its track's delay, slowing and recovery, with
// 70 ms more in the lower chambers.
pub spec fn settled_cycle(tier: Tier, track: Track) -> Int {
  busy = track.delay + track.slowing + track.recovery
  max(track.wait, if tier == :ventricles { busy + 70 } else { busy })
}

pub spec fn is_paused(pauses: [Pause], tier: Tier, at: Int) -> Bool {
  any it in pauses { it.tier == tier and it.from <= at < it.to }
}

// When a tier's pacemaker has waited in full and its tissue has recovered, after the first `count`
// activations.
pub spec fn ready_at(rhythm: Rhythm, activations: [Activation], count: Int, tier: Tier) -> Int {
  wait = rhythm.tracks.of(tier).wait
  match previous(activations, count, tier.tissue) {
    some(last) => max(last.start + wait, last.recovered)
    none => wait
  }
}

// Whether a tier's pacemaker should have fired before this time, after the first `count`
// activations: it's switched on, it was ready, and no pause has held it ever since.
pub spec fn is_overdue(
  rhythm: Rhythm,
  activations: [Activation],
  count: Int,
  tier: Tier,
  at: Int,
) -> Bool {
  ready = ready_at(rhythm, activations, count, tier)
  rhythm.tracks.of(tier).has_pacemaker
    and at > ready
    and not any it in rhythm.pauses { it.tier == tier and it.from <= ready and at <= it.to }
}

// How much of the strip is left after each tissue's latest recovery. Every activation uses some up.
pub spec fn time_left(timeline: Timeline) -> Int {
  time_left_on(timeline, :atria)
    + time_left_on(timeline, :junction)
    + time_left_on(timeline, :ventricles)
    + time_left_on(timeline, :pathway)
}

spec fn time_left_on(timeline: Timeline, tissue: Tissue) -> Int {
  latest = previous(timeline.activations, timeline.activations.size, tissue)
  max(timeline.rhythm.length.ms - (latest?.recovered else 0), 0)
}

// Whether the gate stops an impulse on its way from one tissue to another. The pathway ignores it.
pub spec fn is_gated(rhythm: Rhythm, from: Tissue, to: Tissue) -> Bool {
  (from == :atria and to == :junction and rhythm.gate == :closed)
    or (from == :junction and to == :atria and rhythm.gate != :both_ways)
}

// An impulse stalls only at tissue that's busy at that moment, or at a shut gate.
pub spec fn is_justified(rhythm: Rhythm, activations: [Activation], stall: Stall) -> Bool {
  Arrival { tissue, at, source } = stall.arrival
  match stall.obstacle {
    :recovering(index) => 0 <= index < activations.size
      and activations[index].tissue == tissue
      and activations[index].start <= at < activations[index].recovered
    :gate => source is :conducted(parent) and is_gated(rhythm, activations[parent].tissue, tissue)
  }
}

// The lower rank wins a tie: in a chamber the junction's impulse and then the pathway's, and
// elsewhere the one from above and then the one from below. A placed one is next, and the pacemaker
// is last.
spec fn rank(activations: [Activation], tissue: Tissue, source: Source) -> Int {
  match source {
    :conducted(parent) => {
      winner: Tissue = if is_chamber(tissue) { :junction } else { :atria }
      if activations[parent].tissue == winner { 1 } else { 2 }
    }
    :placed(_) => 3
    :pacemaker => 4
  }
}

// `first` is no later than `second`, and doesn't lose to it if they tie for one tissue.
pub spec fn may_go_before(activations: [Activation], first: Arrival, second: Arrival) -> Bool {
  first.at <= second.at
    and if first.at == second.at and first.tissue == second.tissue {
      rank(activations, first.tissue, first.source)
        <= rank(activations, first.tissue, second.source)
    }
}

// Whether something that should have yielded to this arrival activated its tissue at that very
// moment.
pub spec fn is_cheated(activations: [Activation], arrival: Arrival) -> Bool {
  any it in activations {
    it.tissue == arrival.tissue
      and it.start == arrival.at
      and rank(activations, it.tissue, it.source) > rank(activations, it.tissue, arrival.source)
  }
}

// Whether the timeline says what came of an arrival: it either activated its tissue or stalled.
pub spec fn is_answered(timeline: Timeline, tissue: Tissue, source: Source) -> Bool {
  (any it in timeline.activations { it.tissue == tissue and it.source == source })
    or (any it in timeline.stalls { it.arrival.tissue == tissue and it.arrival.source == source })
}

// Follows the ladder's lines back from an activation, for as far as they go.
spec fn traced_back(activations: [Activation], index: Int) -> Int {
  require 0 <= index < activations.size
  decreases index

  match activations[index].source {
    :conducted(parent) if 0 <= parent < index => traced_back(activations, parent)
    else => index
  }
}

// The lines from any activation end at its origin, which is a placed impulse or a pacemaker's.
pub proof fn leads_back(timeline: Timeline, index: Int) {
  require 0 <= index < timeline.activations.size

  spec origin = timeline.activations[index].origin
  claim traced_back(timeline.activations, index) == origin
  claim timeline.activations[origin].source is not :conducted(_)
  claim timeline.activations[origin].origin == origin

  decreases index

  if timeline.activations[index].source is :conducted(parent) { leads_back(timeline, parent) }
}

// Students are never shown a beat that nobody caused: a placed impulse fires once, and with the
// pathway off no impulse makes a tier beat twice.
pub proof fn beats_once(timeline: Timeline, i: Int, j: Int) {
  require 0 <= i < j < timeline.activations.size

  spec first = timeline.activations[i]
  spec second = timeline.activations[j]
  claim if timeline.rhythm.pathway.ways == :off {
    first.origin != second.origin or first.tissue != second.tissue
  }

  claim if first.source is :placed(_) { first.source != second.source }
}

// Whether the line back from activation `later` passes through `earlier`.
pub spec fn came_through(activations: [Activation], later: Int, earlier: Int) -> Bool {
  require 0 <= later < activations.size

  claim if result { earlier < later }

  decreases later

  activations[later].source is :conducted(parent)
    and 0 <= parent < later
    and (parent == earlier or came_through(activations, parent, earlier))
}

// Whether an activation is of tissue that its impulse has already come through.
pub spec fn comes_back(activations: [Activation], index: Int) -> Bool {
  require 0 <= index < activations.size

  any earlier in 0..index {
    activations[earlier].tissue == activations[index].tissue
      and came_through(activations, index, earlier)
  }
}

// An impulse comes back only by a whole circuit: since it was last there, it has been handed on to
// both chambers, the junction and the pathway. And it always has somewhere to go next, where
// `conduct` has it activate or stall.
pub proof fn circles(timeline: Timeline, i: Int, j: Int) {
  require 0 <= i < j < timeline.activations.size
  require timeline.activations[i].tissue == timeline.activations[j].tissue
  require came_through(timeline.activations, j, i)

  spec beats = timeline.activations
  claim every tissue: Tissue {
    any k in i + 1..=j {
      beats[k].tissue == tissue
        and beats[k].origin == beats[j].origin
        and beats[k].source is :conducted(_)
        and (k == j or came_through(beats, j, k))
    }
  }

  claim any next: Tissue { leads_to(timeline.rhythm, beats, j, next) }

  // No impulse turns straight back, so any four steps in a row are in four different tissues.
  one = parent_of(beats, j)
  prove one > i and came_through(beats, j, one) and came_through(beats, one, i)
  two = parent_of(beats, one)
  prove two > i and came_through(beats, j, two) and came_through(beats, two, i)
  three = parent_of(beats, two)
  prove three > i and came_through(beats, j, three) and beats[three].source is :conducted(_)
  prove every tissue: Tissue {
    tissue == beats[j].tissue
      or tissue == beats[one].tissue
      or tissue == beats[two].tissue
      or tissue == beats[three].tissue
  }
}

spec fn parent_of(activations: [Activation], index: Int) -> Int {
  if activations[index].source is :conducted(parent) { parent } else { index }
}

// An activation that was handed on has come through its origin.
pub proof fn came_from_origin(timeline: Timeline, index: Int) {
  require 0 <= index < timeline.activations.size

  spec origin = timeline.activations[index].origin
  claim origin == index or came_through(timeline.activations, index, origin)

  decreases index

  if timeline.activations[index].source is :conducted(parent) { came_from_origin(timeline, parent) }
}

// A pathway that's off is never reached, nor a one-way one from its wrong end, even to stall.
// Nothing starts in it, and the gate never stops an impulse on its way in or out.
pub proof fn keeps_to_its_ways(timeline: Timeline, source: Source) {
  require is_answered(timeline, :pathway, source)

  spec ways = timeline.rhythm.pathway.ways
  claim source is :conducted(parent) and match timeline.activations[parent].tissue {
    :atria => ways is :both_ways | :down_only
    :ventricles => ways is :both_ways | :up_only
    else => false
  }

  claim every it in timeline.stalls {
    if it.obstacle == :gate {
      it.arrival.tissue != :pathway
        and it.arrival.source is :conducted(parent)
        and timeline.activations[parent].tissue != :pathway
    }
  }
}

// A pacemaker is overdue just if there was a millisecond at which it was ready and not paused. So a
// pause never excuses more than its own time.
pub proof fn only_pauses_excuse(timeline: Timeline, count: Int, tier: Tier, at: Int) {
  require 0 <= count <= timeline.activations.size

  spec rhythm = timeline.rhythm
  spec ready = ready_at(rhythm, timeline.activations, count, tier)
  claim is_overdue(rhythm, timeline.activations, count, tier, at)
    == (rhythm.tracks.of(tier).has_pacemaker
      and any ms in ready..at { not is_paused(rhythm.pauses, tier, ms) })

  // Pauses never meet, so the end of one is in no other.
  held = rhythm.pauses.first_where(it => it.tier == tier and it.from <= ready < it.to)
  prove not is_paused(rhythm.pauses, tier, held?.to else ready)
}

// A pacemaker fired activations `i` and `j`, and nothing activated its tissue between them.
spec fn fires_twice(activations: [Activation], i: Int, j: Int) -> Bool {
  0 <= i < j < activations.size
    and activations[i].source == :pacemaker
    and activations[j].source == :pacemaker
    and activations[i].tissue == activations[j].tissue
    and every between in i + 1..j { activations[between].tissue != activations[j].tissue }
}

// An undisturbed pacemaker settles at its cycle. No gap is longer, and once one is that long they
// all are. Until then each beat crosses more slowly than the last, which the track's slowing
// limits.
pub proof fn settles(timeline: Timeline, tier: Tier, i: Int, j: Int, k: Int) {
  require fires_twice(timeline.activations, i, j) and fires_twice(timeline.activations, j, k)
  require timeline.activations[k].tissue == tier.tissue
  require every it in timeline.rhythm.pauses { it.tier != tier }

  spec first = timeline.activations[i]
  spec second = timeline.activations[j]
  spec third = timeline.activations[k]
  spec cycle = settled_cycle(tier, timeline.rhythm.tracks.of(tier))
  claim third.start - second.start <= cycle
  claim if second.start - first.start == cycle { third.start - second.start == cycle }
  claim third.start - second.start == cycle
    or third.crossed - third.start > second.crossed - second.start
}

// The code and the claims both find a tier's settings with `of`, so a slip in it would fool both.
pub proof fn finds_own_settings<T>(settings: PerTier<T>) {
  claim identical(settings.of(:atria), settings.atria)
  claim identical(settings.of(:junction), settings.junction)
  claim identical(settings.of(:ventricles), settings.ventricles)
}

// Likewise they both go between a tier and its tissue.
pub proof fn finds_own_tissue(tier: Tier, tissue: Tissue) {
  claim (tier.tissue == tissue) == (tier_of(tissue) == tier)
  claim Tier.atria.tissue == :atria
  claim Tier.junction.tissue == :junction
  claim Tier.ventricles.tissue == :ventricles
}
