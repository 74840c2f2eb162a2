import ./cases { series, tachycardia, with_pathway }
import ./conduction { conduct }
import ./rhythm { Impulse, Rhythm, Tier, Track }

// The widest wave is one of fibrillation, which can last for 2.2 s.
type Stretch = Int where 1 <= it <= 110

fn waves_of(tier: Tier) -> List<(Shape, Int, Int)> {
  timeline = conduct(Rhythm { impulses: [Impulse { tier, at: 100 }] })
  waves(timeline).filter(it => it.origin == 0).map(it => (it.shape, it.from, it.to))
}

test "where an impulse starts decides the order and the shape of its waves" {
  expect waves_of(:atria)
    == [(Shape.ectopic_p, 100, 180), (Shape.narrow_qrs, 260, 340), (Shape.upright_t, 400, 620)]
  expect waves_of(:junction)
    == [(Shape.inverted_p, 180, 260), (Shape.narrow_qrs, 180, 260), (Shape.upright_t, 320, 540)]
  expect waves_of(:ventricles)
    == [(Shape.ventricular_qrs, 100, 250), (Shape.deep_t, 250, 530), (Shape.inverted_p, 330, 410)]
}

test "a flutter wave is cut short by an impulse that resets its pacemaker" {
  var rhythm = Rhythm { impulses: [Impulse { tier: :atria, at: 550 }] }
  rhythm.tracks.atria = Track { delay: 80, recovery: 40, wait: 200 }
  expect waves(conduct(rhythm)).filter(it => it.shape == :flutter).map(it => (it.from, it.to))[..3]
    == [(200, 400), (400, 550), (750, 950)]
}

test "flutter waves that slowing draws out follow each other with no gap or overlap" {
  var rhythm = Rhythm {}
  rhythm.tracks.atria = Track { delay: 80, recovery: 100, slowing: 80, wait: 200 }
  expect waves(conduct(rhythm)).filter(it => it.shape == :flutter).map(it => (it.from, it.to))[..3]
    == [(200, 400), (400, 656), (656, 916)]
}

test "a conducted QRS looks wide from 120 ms on" {
  var rhythm = Rhythm {}
  rhythm.tracks.ventricles.delay = 119
  expect waves(conduct(rhythm))[1].shape == :narrow_qrs
  rhythm.tracks.ventricles.delay = 120
  expect waves(conduct(rhythm))[1].shape == :wide_qrs
  expect waves(conduct(rhythm))[2].shape == :inverted_t
}

test "each wave points the way that it does in lead II" {
  upright: List<Shape> = [
    :sinus_p, :ectopic_p, :narrow_qrs, :wide_qrs, :ventricular_qrs, :delta_qrs, :upright_t,
  ]
  inverted: List<Shape> = [:inverted_p, :flutter, :inverted_t, :deep_t]
  for shape in upright + inverted {
    middle = samples([Wave { shape, from: 0, to: 100, origin: 0 }], 100)[45]
    expect if upright.has(shape) { middle > 100.0 } else { middle < -100.0 }
  }
}

test "waves that overlap are added up" {
  p_wave = Wave { shape: :sinus_p, from: 20, to: 100, origin: 0 }
  t_wave = Wave { shape: :upright_t, from: 0, to: 100, origin: 0 }
  expect samples([p_wave, t_wave], 200)[60] == 170.0 + 290.0
}

test "the trace is flat wherever there's no wave" (rhythm: Rhythm) {
  drawn = waves(conduct(rhythm))
  for time, microvolts in samples(drawn, rhythm.length.ms) {
    expect microvolts == 0.0 or drawn.any(wave => wave.from < time < wave.to)
  }
}

test "a wave of any width is the same picture, stretched to fill it" (
  shape: Shape,
  stretch: Stretch,
) {
  short = samples([Wave { shape, from: 0, to: 20, origin: 0 }], 20)
  long = samples([Wave { shape, from: 0, to: 20 * stretch, origin: 0 }], 20 * stretch)
  for time in 0..=20 { expect (long[time * stretch] - short[time]).abs() < 0.001 }
  expect long[1] != 0.0 and long[20 * stretch - 1] != 0.0
}

test "the end of the strip cuts a wave off, and doesn't squeeze it" (shape: Shape) {
  wave = Wave { shape, from: 50, to: 150, origin: 0 }
  expect samples([wave], 100) == samples([wave], 200)[..101]
}

fn line_of(rhythm: Rhythm) -> List<F64> { samples(waves(conduct(rhythm)), rhythm.length.ms) }

test "a QRS from the pathway is 70 ms wider, and begins with a slurred upstroke" {
  rhythm = with_pathway(:both_ways)
  expect waves(conduct(rhythm))[..3].map(it => (it.shape, it.from, it.to))
    == [(Shape.sinus_p, 800, 880), (Shape.delta_qrs, 910, 1060), (Shape.inverted_t, 1120, 1340)]

  // It climbs from its first millisecond, with no Q wave, but far less steeply than it does later.
  line = line_of(rhythm)
  for time in 910..970 { expect 0.0 < line[time + 1] - line[time] < 10.0 }
  expect line[990] - line[989] > 25.0
  expect line_of(Rhythm { ..rhythm, gate: :closed }) == line
}

test "a pathway whose impulse stalls leaves no mark on the trace" {
  var tied = with_pathway(:both_ways), blocked = with_pathway(:up_only)
  tied.pathway.delay = 80
  blocked.tracks.atria.recovery = 200
  expect line_of(tied) == line_of(Rhythm {}) and line_of(blocked) == line_of(Rhythm {})
}

fn times_of(rhythm: Rhythm, shape: Shape) -> List<Int> {
  waves(conduct(rhythm)).filter(it => it.shape == shape).map(it => it.from)
}

test "each lap down the junction and up the pathway draws a narrow QRS and an inverted P wave" {
  expect times_of(tachycardia(), :narrow_qrs) == series(2207, 382, 10)
  expect times_of(tachycardia(), :inverted_p) == series(2317, 382, 10)
  expect times_of(tachycardia(early: [1950, 3750]), :delta_qrs) == [910, 1710, 4660, 5460]
}
