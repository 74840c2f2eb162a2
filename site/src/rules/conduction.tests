import ./rhythm { Impulse, Pause, Trim }

fn starts(rhythm: Rhythm, tissue: Tissue) -> List<Int> {
  conduct(rhythm).activations.filter(it => it.tissue == tissue).map(it => it.start)
}

fn stalls(rhythm: Rhythm) -> List<(Tissue, Int)> {
  conduct(rhythm).stalls.map(it => (it.arrival.tissue, it.arrival.at))
}

fn with_one(tier: Tier, at: rhythm.Time) -> Rhythm { Rhythm { impulses: [Impulse { tier, at }] } }

test "a healthy heart conducts every sinus beat, and its backups never fire" {
  expect starts(Rhythm {}, :atria) == [800, 1600, 2400, 3200, 4000, 4800, 5600]
  expect starts(Rhythm {}, :ventricles) == [960, 1760, 2560, 3360, 4160, 4960, 5760]
  expect stalls(Rhythm {}).is_empty()
}

test "an early atrial impulse resets the sinus node" {
  expect starts(with_one(:atria, 2100), :atria) == [800, 1600, 2100, 2900, 3700, 4500, 5300]
}

test "tissue answers at the very millisecond that it has recovered, and not before" {
  // The beat at 800 holds the upper chambers until 1040, and the junction until 1260.
  expect stalls(with_one(:atria, 1039)) == [(Tissue.atria, 1039)]
  expect stalls(with_one(:atria, 1040)) == [(Tissue.junction, 1120)]
  expect stalls(with_one(:atria, 1179)) == [(Tissue.junction, 1259)]
  expect stalls(with_one(:atria, 1180)).is_empty()
}

test "an impulse that stalls where it starts resets nothing" {
  expect starts(with_one(:atria, 1039), :atria) == starts(Rhythm {}, :atria)
}

test "a ventricular impulse climbs to the upper chambers, unless the gate stops it" {
  var rhythm = with_one(:ventricles, 2130)
  expect starts(rhythm, :atria)[..4] == [800, 1600, 2360, 3160]

  rhythm.gate = :down_only
  expect starts(rhythm, :atria) == starts(Rhythm {}, :atria)
  expect stalls(rhythm) == [(Tissue.atria, 2360), (Tissue.junction, 2480)]
  expect starts(rhythm, :ventricles)[..4] == [960, 1760, 2130, 3360]
}

test "behind a closed gate the junction takes over, and without it the lower chambers do" {
  var rhythm = Rhythm { gate: :closed }
  expect starts(rhythm, :ventricles) == [1480, 2880, 4280, 5680]

  rhythm.tracks.junction.has_pacemaker = false
  expect starts(rhythm, :ventricles) == [2000, 4000]
}

test "an impulse that comes just as a pacemaker is due resets it" {
  timeline = conduct(with_one(:atria, 800))
  expect timeline.activations[0].source == :placed(0) and timeline.stalls.is_empty()
}

test "of two impulses in one place, the first that was placed fires" {
  twice = Rhythm { impulses: List.filled(2, Impulse { tier: :atria, at: 100 }) }
  expect conduct(twice).stalls.map(it => it.arrival.source) == [timeline.Source.placed(1)]
}

test "a pacemaker that's due while its tissue is recovering holds back" {
  var rhythm = Rhythm {}
  rhythm.tracks.atria.recovery = 1000
  expect starts(rhythm, :atria) == [800, 1880, 2960, 4040, 5120]
}

test "a backup that's barely slower than the sinus node fires at the start, unless it waits longer" {
  for (sinus_wait, backup_wait, fired) in [(1350, 1400, 1), (1370, 1400, 2), (1370, 1450, 0)] {
    var rhythm = Rhythm {}
    rhythm.tracks.atria.wait = sinus_wait
    rhythm.tracks.junction.wait = backup_wait
    backups =
      conduct(rhythm).activations.filter(it => it.tissue == :junction and it.source == :pacemaker)
    expect backups.map(it => it.start) == [1400, 2800][..fired]
  }
}

test "a junction that has had less rest is slower" {
  var rhythm = Rhythm {}
  rhythm.tracks.junction.recovery = 520
  rhythm.tracks.junction.slowing = 200

  // The second beat finds 200 ms of rest and loses 100. The third finds 100, and loses 150.
  expect starts(rhythm, :ventricles)[..3] == [960, 1860, 2710]
}

test "a trim changes one impulse, and leaves the others alone" {
  var rhythm = with_one(:atria, 100)
  rhythm.impulses[0].trims.junction = Trim { delay: 200, recovery: 700 }

  // The next sinus beat stalls, so the junction's own pacemaker fires at 1580, with the usual
  // delay.
  expect starts(rhythm, :ventricles)[..2] == [380, 1660]
  expect stalls(rhythm) == [(Tissue.junction, 980)]
}

test "a heart with no pacemakers and no impulses does nothing" {
  var rhythm = Rhythm {}
  for tier in Tier.all { rhythm.tracks.of(tier).has_pacemaker = false }
  expect conduct(rhythm).activations.is_empty()
}

fn paused(tier: Tier, from: rhythm.Time, to: rhythm.Time) -> Rhythm {
  Rhythm { pauses: [Pause { tier, from, to }] }
}

test "a pause holds a pacemaker from its first millisecond, and lets it fire as it ends" {
  expect starts(paused(:atria, 2400, 2800), :atria) == [800, 1600, 2800, 3600, 4400, 5200]
  for (from, to) in [(2401, 2800), (2000, 2400)] {
    expect starts(paused(:atria, from, to), :atria) == starts(Rhythm {}, :atria)
  }
}

test "a pause stops no impulse, and one that passes restarts the wait" {
  expect conduct(paused(:junction, 0, 5000)).activations == conduct(Rhythm {}).activations

  rhythm = Rhythm { ..paused(:atria, 2400, 2800), impulses: [Impulse { tier: :atria, at: 2500 }] }
  expect starts(rhythm, :atria) == [800, 1600, 2500, 3300, 4100, 4900, 5700]
}

test "a backup that fires in a long pause resets the sinus node, unless the gate stops it" {
  rhythm = paused(:atria, 2400, 3400)
  expect starts(rhythm, :atria) == [800, 1600, 3160, 3960, 4760, 5560]
  expect starts(Rhythm { ..rhythm, gate: :down_only }, :atria)
    == [800, 1600, 3400, 4200, 5000, 5800]
}
