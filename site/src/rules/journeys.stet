// A journey is one originating impulse, with all that came of it. The ladder and the explanation
// show journeys, so each line and each sentence belongs to one impulse.
import ./journey_laws { has_key, key_at, keys_differ, stalls_on_the_way, starts_truly }
import ./laws { is_answered }
import ./rhythm { Focus, Pause, Rhythm, Tier, Tissue }
import ./timeline { Activation, Source, Stall, Timeline, cycle }

// A pacemaker in the upper chambers whose cycle is no longer than this is drawn as flutter.
const flutter_cycle = 260

// A lower pacemaker whose cycle is shorter than this is too fast to be called a backup.
const backup_cycle = 1000

pub table Kind        | label: Str {
  sinus               | "Sinus beat"
  flutter             | "Flutter wave"
  fibrillation        | "Fibrillation wave"
  atrial_ectopic      | "Atrial ectopic"
  junctional_ectopic  | "Junctional ectopic"
  junctional_backup   | "Junctional backup"
  junctional_fast     | "Fast junctional beat"
  ventricular_ectopic | "Ventricular ectopic"
  ventricular_backup  | "Ventricular backup"
  ventricular_fast    | "Fast ventricular beat"
}

// What an impulse is known by while the rhythm changes round it. `natural` counts the beats of one
// pacemaker from 0.
pub type Key = placed(Int) | natural(Tier, Int)

pub data Journey {
  id: Key,
  kind: Kind,
  tier: Tier,
  at: Int,
  origin: Int?,  // A placed impulse that stalls where it starts has no activation to be its origin.
  activations: List<Activation>,
  stalls: List<Stall>,
}

// Every originating impulse, in the order of time.
pub fn find_journeys(timeline: Timeline) -> List<Journey> {
  claim never panics

  // Every activation is in exactly one journey, and a journey has none but its own origin's.
  claim every it in timeline.activations {
    result.count(journey => journey.origin == it.origin) == 1
  }

  claim every journey in result {
    journey.activations == timeline.activations.filter(it => it.origin == journey.origin)
  }

  // Each has the track, the time, the key and the stalls of its own origin.
  claim every journey in result { starts_truly(timeline, journey) }
  claim every journey in result {
    if journey.origin is some(origin) { journey.stalls == stalls_on_the_way(timeline, origin) }
  }

  claim every i in 1..result.size { result[i - 1].at <= result[i].at }

  // No two share a key, and a placed impulse has a journey just if the timeline has answered it.
  claim result.all_distinct(journey => journey.id)
  claim every index, it in timeline.rhythm.impulses {
    has_key(result, :placed(index)) == is_answered(timeline, it.tier.tissue, :placed(index))
  }

  var found = List<Journey>()
  for index, activation in timeline.activations {
    invariant every origin in 0..timeline.activations.size {
      found.count(journey => journey.origin == origin)
        == if origin < index and timeline.activations[origin].origin == origin { 1 } else { 0 }
    }

    invariant every it in found {
      starts_truly(timeline, it) and it.origin is some(origin) and origin < index
    }

    invariant found.all_distinct(it => it.id)
    invariant every it in timeline.activations[..index] {
      if it.source is :placed(placed) { has_key(found, :placed(placed)) }
    }

    if activation.origin == index {
      prove every it in found { it.id != key_at(timeline.activations, index) } by {
        if it.origin is some(origin) { keys_differ(timeline, origin, index) }
      }

      found.push(journey_from(timeline, index))
    }
  }

  prove every index, it in timeline.activations {
    timeline.activations[it.origin].origin == it.origin
  } by {
    laws.leads_back(timeline, index)
  }

  for position, stall in timeline.stalls {
    invariant every it in found {
      starts_truly(timeline, it)
        and (it.origin is not none or timeline.stalls[..position].has(it.stalls[0]))
    }

    invariant found.all_distinct(it => it.id)

    // The placed impulses that got started are in already.
    invariant every it in timeline.activations {
      if it.source is :placed(placed) { has_key(found, :placed(placed)) }
    }

    // This loop adds those that didn't.
    invariant every it in timeline.stalls[..position] {
      if it.arrival.source is :placed(placed) { has_key(found, :placed(placed)) }
    }

    if stall.arrival.source is :placed(index) {
      found.push(false_start(timeline.rhythm, stall, index))
    }
  }

  found.sort_by(journey => journey.at)
  found
}

fn journey_from(timeline: Timeline, origin: Int) -> Journey {
  Activation { tissue, start, source, .. } = timeline.activations[origin]
  tier = timeline.first_tier(timeline.activations[origin])
  earlier =
    timeline.activations[..origin].count(it => it.tissue == tissue and it.source == :pacemaker)
  Journey {
    id: if source is :placed(index) { :placed(index) } else { :natural(tier, earlier) },
    kind: kind_of(timeline.rhythm, tier, source),
    tier,
    at: start,
    origin,
    activations: timeline.activations.filter(it => it.origin == origin),
    stalls: timeline.stalls.filter(
      it => it.arrival.source is :conducted(parent)
        and timeline.activations[parent].origin == origin
    ),
  }
}

fn false_start(rhythm: Rhythm, stall: Stall, index: Int) -> Journey {
  (tier, at) = (rhythm.impulses[index].tier, stall.arrival.at)
  kind = kind_of(rhythm, tier, :placed(index))
  Journey { id: :placed(index), kind, tier, at, origin: none, activations: [], stalls: [stall] }
}

pub fn kind_of(rhythm: Rhythm, tier: Tier, first_source: Source) -> Kind {
  if first_source is :placed(index) { return placed_kind(tier, rhythm.impulses[index].focus) }
  ms = cycle(tier, rhythm.tracks.of(tier))
  match tier {
    :atria => if ms <= flutter_cycle { :flutter } else { :sinus }
    :junction => if ms < backup_cycle { :junctional_fast } else { :junctional_backup }
    :ventricles => if ms < backup_cycle { :ventricular_fast } else { :ventricular_backup }
  }
}

table placed_kind(tier: Tier, focus: Focus) -> Kind {
  :atria      | :sinus        => :sinus
  :atria      | :fibrillation => :fibrillation
  :atria      | :ectopic      => :atrial_ectopic
  :junction   | _             => :junctional_ectopic
  :ventricles | _             => :ventricular_ectopic
}

// Its first activation of this tissue.
pub fn Journey.activation_of(self, tissue: Tissue) -> Activation? {
  @activations.first_where(it => it.tissue == tissue)
}

// Whether it had activated that tissue before.
pub fn Journey.repeats(self, activation: Activation) -> Bool {
  @activation_of(activation.tissue) != activation
}

// These are the ones that its trims and handles apply to.
pub fn Journey.first_crossings(self) -> List<Activation> {
  @activations.filter(it => not @repeats(it))
}

pub fn Journey.count_of(self, tissue: Tissue) -> Int {
  @activations.count(it => it.tissue == tissue)
}

// An impulse that comes back to any track has gone all the way round, and so first came back to
// the one where it began. Its two branches may each activate another track without that.
pub fn Journey.re_enters(self) -> Bool { @count_of(@tier.tissue) > 1 }

// Whether it's the beat that a pacemaker fires as this pause ends.
pub fn Journey.ends(self, pause: Pause) -> Bool {
  @id is :natural(_, _) and @tier == pause.tier and @at == pause.to
}

// The time from the start of a P wave to the start of the first QRS that it causes. Flutter and
// fibrillation have no P waves to measure from.
pub fn Journey.pr_interval(self) -> Int? {
  if @tier != :atria or @kind is :flutter | :fibrillation { return none }
  (try @activation_of(:ventricles)).start - @at
}

// Of the impulses that begin on a track, the one that's nearest to a time. A tie goes to the last,
// whose number is drawn on top.
pub fn nearest_journey(journeys: [Journey], tier: Tier, at: Int) -> Journey? {
  claim (result is none) == not journeys.any(it => it.tier == tier)
  claim if result is some(nearest) {
    journeys.has(nearest) and nearest.tier == tier and every other in journeys {
      other.tier != tier or (nearest.at - at).abs() <= (other.at - at).abs()
    }
  }

  journeys.filter(it => it.tier == tier).reversed().min_by(it => (it.at - at).abs())
}
