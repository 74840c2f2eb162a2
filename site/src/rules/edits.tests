import ./rhythm { Trim }

const one_impulse = Rhythm { impulses: [Impulse { tier: :atria, at: 2000 }] }

fn shifted(grip: Grip, ms: Int) -> Rhythm {
  var rhythm = one_impulse
  shift(edit rhythm, grip, ms)
  rhythm
}

fn times(rhythm: Rhythm) -> List<Int> { rhythm.impulses.map(it => Int(it.at)) }

test "an impulse lands on the nearest step, and stays on the strip" {
  expect times(shifted(:placed(0), 124)) == [2120]
  expect times(shifted(:placed(0), -126)) == [1870]
  expect times(shifted(:placed(0), -9000)) == [0]
  expect times(shifted(:placed(0), 9000)) == [5990]
}

test "only an empty spot changes anything without being moved" {
  expect times(shifted(:space(:junction, 333), 0)) == [2000, 330]
  expect shifted(:natural(:atria, 800), 4) == one_impulse
  expect shifted(:delay(:placed(0), :junction), -4) == one_impulse
  expect times(shifted(:natural(:atria, 800), -200)) == [2000, 600]
}

test "a handle trims a placed impulse alone, or else the track" {
  own = shifted(:delay(:placed(0), :junction), 50)
  expect own.impulses[0].trims.junction == Trim { delay: 130 } and own.tracks == one_impulse.tracks

  shared = shifted(:recovery(:natural(:atria, 0), :ventricles), -30)
  expect shared.tracks.ventricles.recovery == 250 and shared.impulses == one_impulse.impulses
}

test "a handle stops at its limits" {
  expect shifted(:delay(:natural(:atria, 0), :atria), -9000).tracks.atria.delay == 20
  expect shifted(:recovery(:natural(:atria, 0), :atria), 9000).tracks.atria.recovery == 1500
}

test "repeating copies the trims, and doing it twice adds nothing" {
  var rhythm = shifted(:delay(:placed(0), :junction), 50)
  expect repeat(edit rhythm, 0, 1000) is none and repeat(edit rhythm, 0, 1000) is none
  expect times(rhythm) == [2000, 3000, 4000, 5000]
  expect rhythm.impulses[3].trims.junction.delay == 130
}

test "a full rhythm takes no more" {
  var rhythm = one_impulse
  expect repeat(edit rhythm, 0, 10) == :impulses
  expect place(edit rhythm, :junction, 0) == :impulses
  expect rhythm.impulses.size == 120 and rhythm.impulses.all(it => it.tier == :atria)
}

// Makes each move of a sinus beat in turn, from one time to another, and lists the pauses.
fn pauses_after(moves: [(Time, Int)]) -> List<(Int, Int)> {
  var rhythm = Rhythm {}
  for (at, to) in moves { shift(edit rhythm, :natural(:atria, at), to - at) }
  expect rhythm == Rhythm { pauses: rhythm.pauses }
  rhythm.pauses.map(it => (Int(it.from), Int(it.to)))
}

test "a postponed beat's pause starts at its old time, and ends where the drag lands" {
  expect pauses_after([(2403, 2796)]) == [(2403, 2800)]
  expect pauses_after([(5600, 9000)]) == [(5600, 5990)]
  expect pauses_after([(5990, 6100), (5995, 6100)]) == []
}

test "a beat at a pause's end moves that end, and no further back than its start" {
  expect pauses_after([(2400, 2800), (2800, 3000)]) == [(2400, 3000)]
  expect pauses_after([(2400, 2800), (2800, 2410)]) == [(2400, 2410)]
  expect pauses_after([(2400, 2800), (2800, each(2400, 2200, -500))]) == []
}

test "one pacemaker's pauses become one if they touch or overlap" {
  expect pauses_after([(2400, 2800), (1600, 2390)]) == [(1600, 2390), (2400, 2800)]
  expect pauses_after([(2400, 2800), (1600, each(2400, 2500))]) == [(1600, 2800)]
  expect pauses_after([(2400, 2800), (3600, 3700), (1600, 4000)]) == [(1600, 4000)]
}

test "another pacemaker's pause is neither joined nor shortened" {
  var rhythm = Rhythm { pauses: [Pause { tier: :junction, from: 2000, to: 2400 }] }
  shift(edit rhythm, :natural(:atria, 2400), -100)
  shift(edit rhythm, :natural(:atria, 1600), 500)
  expect times(rhythm) == [2300]
    and rhythm.pauses == [
      Pause { tier: :atria, from: 1600, to: 2100 },
      Pause { tier: :junction, from: 2000, to: 2400 },
    ]
}

test "with 120 pauses there's no room for another, but one can still grow" {
  full = Rhythm {
    pauses: List.filled_by(120, i => Pause { tier: :atria, from: 20 * i, to: 20 * i + 10 }),
  }

  var rhythm = copy full
  expect shift(edit rhythm, :natural(:atria, 3200), 100) == :pauses and rhythm == full
  expect shift(edit rhythm, :natural(:atria, 2390), 100) is none
  expect rhythm.pauses[119..] == [Pause { tier: :atria, from: 2380, to: 2490 }]
}
