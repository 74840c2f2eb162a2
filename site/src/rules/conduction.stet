// Runs a rhythm from the start of its strip to the end, one arrival at a time.
import ./laws {
  are_neighbors, has_cause, is_answered, is_cheated, is_overdue, leads_to, may_go_before, time_left,
}
import ./rhythm { Rhythm, Tier, Tissue, Ways, tier_of }
import ./timeline { Activation, Arrival, Timeline }

pub fn conduct(rhythm: Rhythm) -> Timeline {
  // The rhythm is stored and is run again at each reload, so one that hung would lock the page.
  claim terminates
  claim never panics

  claim identical(result.rhythm, rhythm)

  // No impulse is lost. Until the strip ends, each one that's placed or handed on activates its
  // tissue or stalls, and no pacemaker is left overdue.
  claim every index, it in rhythm.impulses {
    it.at >= rhythm.length.ms or is_answered(result, it.tier.tissue, :placed(index))
  }

  claim every index, it in result.activations {
    every tissue: Tissue {
      if it.crossed < rhythm.length.ms and leads_to(rhythm, result.activations, index, tissue) {
        is_answered(result, tissue, :conducted(index))
      }
    }
  }

  claim every tier: Tier {
    not is_overdue(rhythm, result.activations, result.activations.size, tier, rhythm.length.ms)
  }

  var timeline = Timeline(rhythm)
  var pending = placed_arrivals(rhythm)
  spec var now = 0
  loop {
    decreases (time_left(timeline), pending.size)
    invariant identical(timeline.rhythm, rhythm)
    invariant every it in pending {
      has_cause(
        rhythm, timeline.activations, timeline.activations.size, it.tissue, it.at, it.source,
      ) and it.source != :pacemaker
    }

    invariant every it in pending { not is_answered(timeline, it.tissue, it.source) }
    invariant every it in pending { not is_cheated(timeline.activations, it) }
    invariant 0 <= now and every it in timeline.activations { it.start <= now }
    invariant every it in pending { now <= it.at }
    invariant every tier: Tier {
      not is_overdue(rhythm, timeline.activations, timeline.activations.size, tier, now)
    }

    invariant every index, it in rhythm.impulses {
      pending.has(Arrival { tissue: it.tier.tissue, at: it.at, source: :placed(index) })
        or is_answered(timeline, it.tier.tissue, :placed(index))
    }

    invariant every index, it in timeline.activations {
      every tissue: Tissue {
        if leads_to(rhythm, timeline.activations, index, tissue) {
          pending.has(Arrival { tissue, at: it.crossed, source: :conducted(index) })
            or is_answered(timeline, tissue, :conducted(index))
        }
      }
    }

    arrival = next_arrival(timeline, pending) else break
    if arrival.at >= rhythm.length.ms { break }
    spec now = arrival.at
    spec count_before = pending.size
    pending.retain(other => other != arrival)
    prove arrival.source == :pacemaker or pending.size < count_before
    if timeline.receive(arrival) {
      pending.append(onward(timeline, timeline.activations.size - 1))
    }
  }

  timeline
}

fn placed_arrivals(rhythm: Rhythm) -> List<Arrival> {
  claim result.size == rhythm.impulses.size
  claim every index, it in rhythm.impulses {
    result[index] == Arrival { tissue: it.tier.tissue, at: it.at, source: :placed(index) }
  }

  var arrivals = List<Arrival>()
  for index, impulse in rhythm.impulses {
    arrivals.push(Arrival { tissue: impulse.tier.tissue, at: impulse.at, source: :placed(index) })
  }

  arrivals
}

fn next_arrival(timeline: Timeline, pending: [Arrival]) -> Arrival? {
  proved require every it in pending {
    has_cause(
      timeline.rhythm, timeline.activations, timeline.activations.size, it.tissue, it.at, it.source,
    )
  }

  // It's the earliest of what's pending and what's due.
  spec next = result?.at else timeline.rhythm.length.ms
  claim every it in pending {
    result is some(first) and may_go_before(timeline.activations, first, it)
  }

  claim every tier: Tier {
    not is_overdue(timeline.rhythm, timeline.activations, timeline.activations.size, tier, next)
  }

  claim if result is some(it) {
    pending.has(it)
      or (it.source == :pacemaker
        and tier_of(it.tissue) is some(tier)
        and timeline.due(tier) == it.at)
  }

  var candidates = List<Arrival>()
  candidates.extend(pending)
  for tier in Tier.all {
    if timeline.due(tier) is some(at) {
      candidates.push(Arrival { tissue: tier.tissue, at, source: :pacemaker })
    }
  }

  prove every it in pending { candidates.has(it) }
  prove every tier: Tier {
    if timeline.due(tier) is some(at) {
      candidates.has(Arrival { tissue: tier.tissue, at, source: :pacemaker })
    }
  }

  earliest(timeline.activations, candidates)
}

fn earliest(activations: [Activation], arrivals: [Arrival]) -> Arrival? {
  proved require every it in arrivals {
    if it.source is :conducted(parent) {
      0 <= parent < activations.size and are_neighbors(activations[parent].tissue, it.tissue)
    }
  }

  claim if result is some(first) { arrivals.has(first) }
  claim every it in arrivals {
    result is some(first) and may_go_before(activations, first, it)
  }

  var found = try arrivals.first()
  for i, arrival in arrivals {
    invariant arrivals.has(found)
    invariant every it in arrivals[..i] { may_go_before(activations, found, it) }

    if (arrival.at, precedence(activations, arrival)) < (found.at, precedence(activations, found)) {
      found = arrival
    }
  }

  found
}

// This settles a tie. A pacemaker comes last, so that anything else at that moment resets it.
fn precedence(activations: [Activation], arrival: Arrival) -> Int {
  proved require if arrival.source is :conducted(parent) { 0 <= parent < activations.size }

  match arrival.source {
    :conducted(parent) => if activations[parent].tissue is :atria | :junction { 0 } else { 1 }
    :placed(_) => 2
    :pacemaker => 3
  }
}

// An impulse goes on to each neighbor that takes it, apart from the one that it came from.
fn onward(timeline: Timeline, index: Int) -> List<Arrival> {
  proved require 0 <= index < timeline.activations.size

  spec at = timeline.activations[index].crossed
  claim every it in result {
    it.at == at
      and it.source == :conducted(index)
      and leads_to(timeline.rhythm, timeline.activations, index, it.tissue)
  }

  claim every tissue: Tissue {
    if leads_to(timeline.rhythm, timeline.activations, index, tissue) {
      result.has(Arrival { tissue, at, source: :conducted(index) })
    }
  }

  activation = timeline.activations[index]
  var arrivals = List<Arrival>()
  for tissue in Tissue.all {
    if not hands_on(timeline, activation, tissue) { continue }
    arrivals.push(Arrival { tissue, at: activation.crossed, source: :conducted(index) })
  }

  arrivals
}

// Whether the impulse has anywhere to go once it has made this crossing.
pub fn goes_on(timeline: Timeline, activation: Activation) -> Bool {
  Tissue.all.any(tissue => hands_on(timeline, activation, tissue))
}

fn hands_on(timeline: Timeline, activation: Activation, to: Tissue) -> Bool {
  is_joined(timeline.rhythm.pathway.ways, activation.tissue, to)
    and timeline.came_from(activation.source) != to
}

// A pathway that's off, or is reached at its wrong end, is as good as not there.
table is_joined(ways: Ways, from: Tissue, to: Tissue) -> Bool {
  _                        | :atria or :ventricles | :junction             => true
  _                        | :junction or :pathway | :atria or :ventricles => true
  :both_ways or :down_only | :atria                | :pathway              => true
  :both_ways or :up_only   | :ventricles           | :pathway              => true
  _                        | _                     | _                     => false
}
