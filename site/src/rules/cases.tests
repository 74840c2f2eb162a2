// The rhythms that several files' tests use, each of which starts from a healthy heart, and two
// ways to list times.
import ./conduction { conduct }
import ./rhythm { Impulse, Length, Pathway, Pause, Rhythm, Tier, Time, Tissue, Track, Ways }

// Every pacemaker is off, so nothing fires but these impulses.
pub fn unpaced(impulses: List<Impulse>, length: Length = :six) -> Rhythm {
  var rhythm = Rhythm { length, impulses }
  for tier in Tier.all { rhythm.tracks.of(tier).has_pacemaker = false }
  rhythm
}

pub fn paused(tier: Tier, from: Time, to: Time) -> Rhythm {
  Rhythm { pauses: [Pause { tier, from, to }] }
}

pub fn with_pathway(ways: Ways) -> Rhythm { Rhythm { pathway: Pathway { ways } } }

// An early atrial impulse at 1950 finds the pathway recovering and the junction ready, and circles.
pub fn tachycardia(early: [Time] = [1950]) -> Rhythm {
  var rhythm = with_pathway(:both_ways)
  rhythm.tracks.junction = Track { delay: 100, recovery: 160, slowing: 100, wait: 1400 }
  rhythm.impulses = early.map(at => Impulse { tier: :atria, at })
  rhythm
}

// The first sinus beat goes round every 80 ms, for as long as a strip can be.
pub fn fastest_circuit() -> Rhythm {
  var rhythm = Rhythm { length: :ten, pathway: Pathway { ways: :up_only, delay: 20, recovery: 40 } }
  for tier in Tier.all {
    rhythm.tracks.of(tier).delay = 20
    rhythm.tracks.of(tier).recovery = 40
  }

  rhythm
}

// The junction is so slow that the lower chambers have recovered from the pathway's branch.
pub fn double_response() -> Rhythm {
  var rhythm = with_pathway(:down_only)
  rhythm.tracks.junction.delay = 400
  rhythm.tracks.ventricles.recovery = 100
  rhythm
}

pub fn series(first: Int, gap: Int, count: Int) -> List<Int> {
  List.filled_by(count, i => first + gap * i)
}

// When each activation of this tissue begins.
pub fn activated(rhythm: Rhythm, tissue: Tissue) -> List<Int> {
  conduct(rhythm).activations.filter(it => it.tissue == tissue).map(it => it.start)
}
