import ./conduction { conduct }
import ./rhythm { Impulse, Track }

test "journeys come in the order of time, and include an impulse that never got started" {
  impulses: List<Impulse> = [
    Impulse { tier: :ventricles, at: 2130 },
    Impulse { tier: :atria, at: 900 },
  ]
  found = find_journeys(conduct(Rhythm { impulses }))[..5]
  expect found.map(it => (it.at, it.id)) == [
    (800, Key.natural(:atria, 0)), (900, Key.placed(1)), (1600, Key.natural(:atria, 1)),
    (2130, Key.placed(0)), (3160, Key.natural(:atria, 2)),
  ]
  expect found.map(it => it.activations.size) == [3, 0, 3, 3, 3]
  expect found.map(it => it.pr_interval() else 0) == [160, 0, 160, 0, 160]
}

test "a pacemaker's beats are named by its cycle" {
  var rhythm = Rhythm {}
  for (tier, wait, kind) in [
    (Tier.atria, 260, Kind.flutter),
    (Tier.atria, 270, Kind.sinus),
    (Tier.junction, 990, Kind.junctional_fast),
    (Tier.junction, 1000, Kind.junctional_backup),
    (Tier.ventricles, 990, Kind.ventricular_fast),
    (Tier.ventricles, 1000, Kind.ventricular_backup),
  ] {
    rhythm.tracks.of(tier).wait = wait
    expect kind_of(rhythm, tier, :pacemaker) == kind

    // The same cycle can come of the delay, the slowing and the recovery.
    var held = Rhythm {}
    recovery = wait - if tier == :ventricles { 180 } else { 110 }
    held.tracks.of(tier) = Track { delay: 80, slowing: 30, recovery, wait: 200 }
    expect kind_of(held, tier, :pacemaker) == kind
  }
}

test "every activation and every stall is in just one journey" (rhythm: Rhythm) {
  timeline = conduct(rhythm)
  found = find_journeys(timeline)
  expect Set.of(found.map(it => it.id)).size == found.size
  for activation in timeline.activations {
    expect found.count(it => it.activations.has(activation)) == 1
  }

  for stall in timeline.stalls { expect found.count(it => it.stalls.has(stall)) == 1 }
}
