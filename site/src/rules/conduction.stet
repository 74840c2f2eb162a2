// Runs a rhythm from the start of its strip to the end, one arrival at a time.
import ./rhythm { Rhythm, Tier }
import ./timeline { Arrival, Timeline }

pub fn conduct(rhythm: Rhythm) -> Timeline {
  var timeline = Timeline(rhythm)
  var pending = placed_arrivals(rhythm)
  loop {
    arrival = next_arrival(timeline, pending) else break
    if arrival.at >= rhythm.length.ms { break }
    pending.retain(other => other != arrival)
    if timeline.receive(arrival) {
      pending.append(onward(timeline, timeline.activations.size - 1))
    }
  }

  timeline
}

fn placed_arrivals(rhythm: Rhythm) -> List<Arrival> {
  var arrivals = List<Arrival>()
  for index, impulse in rhythm.impulses {
    arrivals.push(Arrival { tier: impulse.tier, at: impulse.at, source: :placed(index) })
  }

  arrivals
}

fn next_arrival(timeline: Timeline, pending: [Arrival]) -> Arrival? {
  var candidates = List<Arrival>()
  candidates.extend(pending)
  for tier in Tier.all {
    if timeline.due(tier) is some(at) { candidates.push(Arrival { tier, at, source: :pacemaker }) }
  }

  candidates.min_by(arrival => arrival.at * 4 + precedence(timeline, arrival))
}

// This settles a tie. A pacemaker comes last, so that anything else at that moment resets it.
fn precedence(timeline: Timeline, arrival: Arrival) -> Int {
  match arrival.source {
    :conducted(parent) => if timeline.activations[parent].tier == :ventricles { 1 } else { 0 }
    :placed(_) => 2
    :pacemaker => 3
  }
}

// An impulse goes on to each neighboring tier, apart from the one that it came from.
fn onward(timeline: Timeline, index: Int) -> List<Arrival> {
  activation = timeline.activations[index]
  var arrivals = List<Arrival>()
  for tier in Tier.all {
    if (Int(tier) - Int(activation.tier)).abs() != 1 { continue }
    if activation.source is :conducted(parent) and timeline.activations[parent].tier == tier {
      continue
    }

    arrivals.push(Arrival { tier, at: activation.crossed, source: :conducted(index) })
  }

  arrivals
}
