import ./conduction { conduct }
import ./rhythm { Impulse, Rhythm }

test "a tier conducts, then recovers, and is then ready" {
  timeline = conduct(Rhythm {})
  phases = [879, 880, 959, 960, 1259, 1260].map(time => phase(timeline, :junction, time))
  expect phases == [:ready, :conducting, :conducting, :recovering, :recovering, :ready]
}

test "a pacemaker charges until it fires or is reset" {
  timeline = conduct(Rhythm { impulses: [Impulse { tier: :atria, at: 1400 }] })
  expect spells(timeline, :atria)[..3].map(it => (it.from, it.to, it.did_fire))
    == [(0, 800, true), (800, 1400, false), (1400, 2200, true)]
  expect [400, 800, 1200, 1400, 1600].map(time => charge(timeline, :atria, time) else -1.0)
    == [0.5, 0.0, 0.5, 0.0, 0.25]
}

test "a pacemaker that's switched off has no charge" {
  var rhythm = Rhythm {}
  rhythm.tracks.junction.has_pacemaker = false
  expect charge(conduct(rhythm), :junction, 500) is none
}
