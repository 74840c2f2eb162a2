import ./cases {
  activated, double_response, fastest_circuit, paused, series, tachycardia, unpaced, with_pathway,
}
import ./rhythm { Impulse, Trim }

fn stalls(rhythm: Rhythm) -> List<(Tissue, Int)> {
  conduct(rhythm).stalls.map(it => (it.arrival.tissue, it.arrival.at))
}

fn with_one(tier: Tier, at: rhythm.Time) -> Rhythm { Rhythm { impulses: [Impulse { tier, at }] } }

test "a healthy heart conducts every sinus beat, and its backups never fire" {
  expect activated(Rhythm {}, :atria) == [800, 1600, 2400, 3200, 4000, 4800, 5600]
  expect activated(Rhythm {}, :ventricles) == [960, 1760, 2560, 3360, 4160, 4960, 5760]
  expect stalls(Rhythm {}).is_empty()
}

test "an early atrial impulse resets the sinus node" {
  expect activated(with_one(:atria, 2100), :atria) == [800, 1600, 2100, 2900, 3700, 4500, 5300]
}

test "tissue answers at the very millisecond that it has recovered, and not before" {
  // The beat at 800 holds the upper chambers until 1040, and the junction until 1260.
  expect stalls(with_one(:atria, 1039)) == [(Tissue.atria, 1039)]
  expect stalls(with_one(:atria, 1040)) == [(Tissue.junction, 1120)]
  expect stalls(with_one(:atria, 1179)) == [(Tissue.junction, 1259)]
  expect stalls(with_one(:atria, 1180)).is_empty()
}

test "an impulse that stalls where it starts resets nothing" {
  expect activated(with_one(:atria, 1039), :atria) == activated(Rhythm {}, :atria)
}

test "a ventricular impulse climbs to the upper chambers, unless the gate stops it" {
  var rhythm = with_one(:ventricles, 2130)
  expect activated(rhythm, :atria)[..4] == [800, 1600, 2360, 3160]

  rhythm.gate = :down_only
  expect activated(rhythm, :atria) == activated(Rhythm {}, :atria)
  expect stalls(rhythm) == [(Tissue.atria, 2360), (Tissue.junction, 2480)]
  expect activated(rhythm, :ventricles)[..4] == [960, 1760, 2130, 3360]
}

test "behind a closed gate the junction takes over, and without it the lower chambers do" {
  var rhythm = Rhythm { gate: :closed }
  expect activated(rhythm, :ventricles) == [1480, 2880, 4280, 5680]

  rhythm.tracks.junction.has_pacemaker = false
  expect activated(rhythm, :ventricles) == [2000, 4000]
}

test "an impulse that comes just as a pacemaker is due resets it" {
  timeline = conduct(with_one(:atria, 800))
  expect timeline.activations[0].source == :placed(0) and timeline.stalls.is_empty()
}

test "of two impulses in one place, the first that was placed fires" {
  twice = Rhythm { impulses: List.filled(2, Impulse { tier: :atria, at: 100 }) }
  expect conduct(twice).stalls.map(it => it.arrival.source) == [timeline.Source.placed(1)]
}

test "a pacemaker that's due while its tissue is recovering holds back" {
  var rhythm = Rhythm {}
  rhythm.tracks.atria.recovery = 1000
  expect activated(rhythm, :atria) == [800, 1880, 2960, 4040, 5120]
}

test "a backup that's barely slower than the sinus node fires at the start, unless it waits longer" {
  for (sinus_wait, backup_wait, fired) in [(1350, 1400, 1), (1370, 1400, 2), (1370, 1450, 0)] {
    var rhythm = Rhythm {}
    rhythm.tracks.atria.wait = sinus_wait
    rhythm.tracks.junction.wait = backup_wait
    backups =
      conduct(rhythm).activations.filter(it => it.tissue == :junction and it.source == :pacemaker)
    expect backups.map(it => it.start) == [1400, 2800][..fired]
  }
}

test "a junction that has had less rest is slower" {
  var rhythm = Rhythm {}
  rhythm.tracks.junction.recovery = 520
  rhythm.tracks.junction.slowing = 200

  // The second beat finds 200 ms of rest and loses 100. The third finds 100, and loses 150.
  expect activated(rhythm, :ventricles)[..3] == [960, 1860, 2710]
}

test "a trim changes one impulse, and leaves the others alone" {
  var rhythm = with_one(:atria, 100)
  rhythm.impulses[0].trims.junction = Trim { delay: 200, recovery: 700 }

  // The next sinus beat stalls, so the junction's own pacemaker fires at 1580, with the usual
  // delay.
  expect activated(rhythm, :ventricles)[..2] == [380, 1660]
  expect stalls(rhythm) == [(Tissue.junction, 980)]
}

test "a heart with no pacemakers and no impulses does nothing" {
  expect conduct(unpaced([])).activations.is_empty()
}

test "a pause holds a pacemaker from its first millisecond, and lets it fire as it ends" {
  expect activated(paused(:atria, 2400, 2800), :atria) == [800, 1600, 2800, 3600, 4400, 5200]
  for (from, to) in [(2401, 2800), (2000, 2400)] {
    expect activated(paused(:atria, from, to), :atria) == activated(Rhythm {}, :atria)
  }
}

test "a pause stops no impulse, and one that passes restarts the wait" {
  expect conduct(paused(:junction, 0, 5000)).activations == conduct(Rhythm {}).activations

  rhythm = Rhythm { ..paused(:atria, 2400, 2800), impulses: [Impulse { tier: :atria, at: 2500 }] }
  expect activated(rhythm, :atria) == [800, 1600, 2500, 3300, 4100, 4900, 5700]
}

test "a backup that fires in a long pause resets the sinus node, unless the gate stops it" {
  rhythm = paused(:atria, 2400, 3400)
  expect activated(rhythm, :atria) == [800, 1600, 3160, 3960, 4760, 5560]
  expect activated(Rhythm { ..rhythm, gate: :down_only }, :atria)
    == [800, 1600, 3400, 4200, 5000, 5800]
}

fn crossings(rhythm: Rhythm, tissue: Tissue) -> List<(Int, Int)> {
  conduct(rhythm).activations.filter(it => it.tissue == tissue).map(it => (it.start, it.crossed))
}

test "the pathway beats the junction to the lower chambers, whatever the gate does" {
  rhythm = with_pathway(:both_ways)
  sinus = series(800, 800, 7)
  expect crossings(rhythm, :pathway) == sinus.map(at => (at + 80, at + 110))
  expect crossings(rhythm, :ventricles) == sinus.map(at => (at + 110, at + 260))
  expect stalls(rhythm)
    == sinus.flat_map(at => [(Tissue.ventricles, at + 160), (Tissue.junction, at + 260)])

  blocked = Rhythm { ..rhythm, gate: :closed }
  for chamber in [Tissue.atria, :ventricles] {
    expect crossings(blocked, chamber) == crossings(rhythm, chamber)
  }

  expect conduct(blocked).activations.all(it => it.source != :pacemaker or it.tissue == :atria)
}

test "the junction's impulse wins a tie for a chamber, and the one from above wins the pathway" {
  var rhythm = with_pathway(:both_ways)
  rhythm.pathway.delay = 80
  expect crossings(rhythm, :ventricles) == crossings(Rhythm {}, :ventricles)
  expect stalls(rhythm)[..2] == [(Tissue.ventricles, 960), (Tissue.pathway, 1040)]

  // Both chambers have been crossed at 250.
  rhythm.impulses = [Impulse { tier: :ventricles, at: 100 }, Impulse { tier: :atria, at: 170 }]
  timeline = conduct(rhythm)
  crossing = timeline.activations.first_where(it => it.tissue == :pathway) else panic("none")
  expect crossing.start == 250 and timeline.came_from(crossing.source) == :atria
}

test "a beat that climbs the pathway resets the sinus node, if the upper chambers have recovered" {
  var rhythm = with_pathway(:up_only)
  sinus = series(800, 1070, 5)
  expect activated(rhythm, :atria) == sinus.flat_map(at => [at, at + 270])
  expect activated(rhythm, :pathway) == sinus.map(at => at + 240)
  expect stalls(rhythm) == sinus.map(at => (Tissue.junction, at + 350))

  rhythm.tracks.atria.recovery = 200
  expect stalls(rhythm) == series(1070, 800, 7).map(at => (Tissue.atria, at))
}

test "an early impulse that the pathway blocks circles to the end, and is trimmed only once" {
  var rhythm = tachycardia()
  expect stalls(rhythm)[4..] == [(Tissue.pathway, 2030)]
  expect activated(rhythm, :ventricles) == [910, 1710] + series(2207, 382, 10)
  expect activated(rhythm, :atria) == [800, 1600, 1950] + series(2317, 382, 10)

  rhythm.impulses[0].trims.junction.delay = 200
  expect activated(rhythm, :ventricles)[2..] == series(2307, 382, 10)
}

test "a second early impulse breaks the circuit" {
  rhythm = tachycardia(early: [1950, 3750])
  expect stalls(rhythm)[5..8]
    == [(Tissue.junction, 3830), (Tissue.pathway, 3830), (Tissue.atria, 3845)]
  expect activated(rhythm, :atria)[2..] == [1950] + series(2317, 382, 4) + [3750, 4550, 5350]
  expect activated(rhythm, :ventricles)[2..] == series(2207, 382, 5) + [4660, 5460]
}

test "nothing circles if the pathway has just recovered, or only leads down" {
  expect activated(tachycardia(early: [1960]), :ventricles).size == 12

  late = tachycardia(early: [1970])
  expect activated(late, :pathway)[2] == 2050 and activated(late, :ventricles)[2..4] == [2222, 2880]
  expect stalls(late)[4..6] == [(Tissue.ventricles, 2080), (Tissue.pathway, 2302)]
  expect activated(late, :atria)[2..4] == [1970, 2770]

  var one_way = tachycardia()
  one_way.pathway.ways = :down_only
  expect activated(one_way, :ventricles)[2..4] == [2207, 2860]
  expect stalls(one_way).filter(it => 1950 <= it.1 < 2750) == [(Tissue.pathway, 2030)]
  expect activated(one_way, :atria)[2..4] == [1950, 2750]
}

test "the fastest circuit goes round 115 times" {
  expect activated(fastest_circuit(), :ventricles) == series(840, 80, 115)
  expect conduct(fastest_circuit()).activations.all(it => it.origin == 0)
}

test "if both branches activate the lower chambers, only the earlier one is trimmed" {
  var rhythm = Rhythm { ..double_response(), impulses: [Impulse { tier: :atria, at: 100 }] }
  rhythm.impulses[0].trims.ventricles.delay = 50
  expect crossings(rhythm, :ventricles)[..2] == [(210, 330), (580, 660)]
}
