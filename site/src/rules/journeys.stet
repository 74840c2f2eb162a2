// A journey is one originating impulse, with all that came of it. The ladder and the explanation
// show journeys, so each line and each sentence belongs to one impulse.
import ./laws
import ./rhythm { Focus, Rhythm, Tier }
import ./timeline { Activation, Source, Stall, Timeline }

// A pacemaker in the upper chambers that waits no longer than this is drawn as flutter.
const flutter_wait = 260

// A lower pacemaker that waits less than this is too fast to be called a backup.
const backup_wait = 1000

pub table Kind        | label: Str {
  sinus               | "Sinus beat"
  flutter             | "Flutter wave"
  fibrillation        | "Fibrillation wave"
  atrial_ectopic      | "Atrial ectopic"
  junctional_ectopic  | "Junctional ectopic"
  junctional_backup   | "Junctional backup"
  junctional_fast     | "Fast junctional beat"
  ventricular_ectopic | "Ventricular ectopic"
  ventricular_backup  | "Ventricular backup"
  ventricular_fast    | "Fast ventricular beat"
}

// What an impulse is known by while the rhythm changes round it. `natural` counts the beats of one
// pacemaker from 0.
pub type Key = placed(Int) | natural(Tier, Int)

pub data Journey {
  id: Key,
  kind: Kind,
  tier: Tier,
  at: Int,
  origin: Int?,  // A placed impulse that stalls where it starts has no activation to be its origin.
  activations: List<Activation>,
  stalls: List<Stall>,
}

// Every originating impulse, in the order of time.
pub fn find_journeys(timeline: Timeline) -> List<Journey> {
  // Every activation is in exactly one journey, and a journey has none but its own origin's.
  claim every it in timeline.activations {
    result.count(journey => journey.origin == it.origin) == 1
  }

  claim every journey in result {
    journey.activations == timeline.activations.filter(it => it.origin == journey.origin)
  }

  var found = List<Journey>()
  for index, activation in timeline.activations {
    invariant every origin in 0..timeline.activations.size {
      found.count(journey => journey.origin == origin)
        == if origin < index and timeline.activations[origin].origin == origin { 1 } else { 0 }
    }

    if activation.origin == index { found.push(journey_from(timeline, index)) }
  }

  prove every index, it in timeline.activations {
    timeline.activations[it.origin].origin == it.origin
  } by {
    laws.leads_back(timeline, index)
  }

  for stall in timeline.stalls {
    if stall.arrival.source is :placed(index) {
      found.push(false_start(timeline.rhythm, stall, index))
    }
  }

  found.sort_by(journey => journey.at)
  found
}

fn journey_from(timeline: Timeline, origin: Int) -> Journey {
  Activation { tier, start, source, .. } = timeline.activations[origin]
  earlier = timeline.activations[..origin].count(it => it.tier == tier and it.source == :pacemaker)
  Journey {
    id: if source is :placed(index) { :placed(index) } else { :natural(tier, earlier) },
    kind: kind_of(timeline.rhythm, tier, source),
    tier,
    at: start,
    origin,
    activations: timeline.activations.filter(it => it.origin == origin),
    stalls: timeline.stalls.filter(
      it => it.arrival.source is :conducted(parent)
        and timeline.activations[parent].origin == origin
    ),
  }
}

fn false_start(rhythm: Rhythm, stall: Stall, index: Int) -> Journey {
  (tier, at) = (stall.arrival.tier, stall.arrival.at)
  kind = kind_of(rhythm, tier, :placed(index))
  Journey { id: :placed(index), kind, tier, at, origin: none, activations: [], stalls: [stall] }
}

pub fn kind_of(rhythm: Rhythm, tier: Tier, first_source: Source) -> Kind {
  if first_source is :placed(index) { return placed_kind(tier, rhythm.impulses[index].focus) }
  wait = rhythm.tracks.of(tier).wait
  match tier {
    :atria => if wait <= flutter_wait { :flutter } else { :sinus }
    :junction => if wait < backup_wait { :junctional_fast } else { :junctional_backup }
    :ventricles => if wait < backup_wait { :ventricular_fast } else { :ventricular_backup }
  }
}

table placed_kind(tier: Tier, focus: Focus) -> Kind {
  :atria      | :sinus        => :sinus
  :atria      | :fibrillation => :fibrillation
  :atria      | :ectopic      => :atrial_ectopic
  :junction   | _             => :junctional_ectopic
  :ventricles | _             => :ventricular_ectopic
}

pub fn Journey.activation_of(self, tier: Tier) -> Activation? {
  @activations.first_where(it => it.tier == tier)
}

// The time from the start of a P wave to the start of the QRS that it causes. Flutter and
// fibrillation have no P waves to measure from.
pub fn Journey.pr_interval(self) -> Int? {
  if @tier != :atria or @kind is :flutter | :fibrillation { return none }
  (try @activation_of(:ventricles)).start - @at
}
