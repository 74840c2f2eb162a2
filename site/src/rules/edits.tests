import ./rhythm { Trim }

const one_impulse = Rhythm { impulses: [Impulse { tier: :atria, at: 2000 }] }

fn shifted(grip: Grip, ms: Int) -> Rhythm {
  var rhythm = one_impulse
  shift(edit rhythm, grip, ms)
  rhythm
}

fn times(rhythm: Rhythm) -> List<Int> { rhythm.impulses.map(it => Int(it.at)) }

test "an impulse lands on the nearest step, and stays on the strip" {
  expect times(shifted(:placed(0), 124)) == [2120]
  expect times(shifted(:placed(0), -126)) == [1870]
  expect times(shifted(:placed(0), -9000)) == [0]
  expect times(shifted(:placed(0), 9000)) == [5990]
}

test "only an empty spot changes anything without being moved" {
  expect times(shifted(:space(:junction, 333), 0)) == [2000, 330]
  expect shifted(:natural(:atria, 800), 4) == one_impulse
  expect shifted(:delay(:placed(0), :junction), -4) == one_impulse
  expect times(shifted(:natural(:atria, 800), -200)) == [2000, 600]
}

test "a handle trims a placed impulse alone, or else the track" {
  own = shifted(:delay(:placed(0), :junction), 50)
  expect own.impulses[0].trims.junction == Trim { delay: 130 } and own.tracks == one_impulse.tracks

  shared = shifted(:recovery(:natural(:atria, 0), :ventricles), -30)
  expect shared.tracks.ventricles.recovery == 250 and shared.impulses == one_impulse.impulses
}

test "a handle stops at its limits" {
  expect shifted(:delay(:natural(:atria, 0), :atria), -9000).tracks.atria.delay == 20
  expect shifted(:recovery(:natural(:atria, 0), :atria), 9000).tracks.atria.recovery == 1500
}

test "repeating copies the trims, and doing it twice adds nothing" {
  var rhythm = shifted(:delay(:placed(0), :junction), 50)
  expect repeat(edit rhythm, 0, 1000) and repeat(edit rhythm, 0, 1000)
  expect times(rhythm) == [2000, 3000, 4000, 5000]
  expect rhythm.impulses[3].trims.junction.delay == 130
}

test "a full rhythm takes no more" {
  var rhythm = one_impulse
  expect not repeat(edit rhythm, 0, 10)
  place(edit rhythm, :junction, 0)
  expect rhythm.impulses.size == 120 and rhythm.impulses.all(it => it.tier == :atria)
}
