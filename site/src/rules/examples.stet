// The rhythms that come with the page. All are invented, and each is made with the same settings
// that a teacher has.
import ./rhythm { Focus, Impulse, Pathway, Recovery, Rhythm, Tier, Time, Track }

pub const examples: List<Rhythm> = [
  early_beats(), sinus_rhythm(), first_degree_block(), wenckebach(), mobitz_two(), complete_block(),
  blocked_early_beat(), bigeminy(), sinus_arrest(), flutter(), fibrillation(), ventricular_run(),
  pre_excitation(), re_entry(),
]

fn placed(tier: Tier, times: [Time], focus: Focus = :ectopic) -> List<Impulse> {
  times.map(at => Impulse { tier, at, focus })
}

pub fn early_beats() -> Rhythm {
  var rhythm = Rhythm {
    title: "Two early beats",
    note: "An early atrial impulse resets the sinus node, so the rhythm shifts. An early ventricular one leaves the sinus node alone, and the next P wave stalls at the junction.",
    gate: :down_only,
    impulses: placed(:atria, [2120]) + placed(:ventricles, [4300]),
  }

  rhythm.tracks.junction.slowing = 100
  rhythm
}

fn sinus_rhythm() -> Rhythm {
  Rhythm {
    title: "Normal sinus rhythm",
    note: "Every P wave is followed by a narrow QRS. Each beat resets both backup pacemakers long before they are due.",
  }
}

fn first_degree_block() -> Rhythm {
  var rhythm = Rhythm {
    title: "First-degree AV block",
    note: "Every impulse passes, but the junction is slow. The PR interval is constant, and longer than 200 ms.",
  }

  rhythm.tracks.atria.wait = 900
  rhythm.tracks.junction.delay = 240
  rhythm
}

fn wenckebach() -> Rhythm {
  var rhythm = Rhythm {
    title: "Wenckebach (Mobitz I)",
    note: "Each impulse finds the junction less rested than the one before, so the PR interval grows until an impulse stalls. The pause rests the junction, and the cycle starts again.",
    length: :eight,
  }

  rhythm.tracks.atria.wait = 720
  rhythm.tracks.junction = Track { delay: 100, recovery: 440, slowing: 240, wait: 1800 }
  rhythm
}

fn mobitz_two() -> Rhythm {
  var rhythm = Rhythm {
    title: "Mobitz II block",
    note: "A QRS is dropped without warning, and the PR interval never changes. Two sinus beats are placed by hand, and trimmed to leave the junction slow to recover.",
    length: :eight,
    impulses: placed(:atria, [2400, 5600], focus: :sinus),
  }

  for edit impulse in rhythm.impulses { impulse.trims.junction.recovery = 900 }
  rhythm.tracks.junction.has_pacemaker = false
  rhythm.tracks.ventricles.delay = 130
  rhythm
}

fn complete_block() -> Rhythm {
  var rhythm = Rhythm {
    title: "Complete heart block",
    note: "Nothing passes between the upper chambers and the junction. The P waves march through, while the junction's backup pacemaker drives the lower chambers at its own slow rate.",
    length: :eight,
    gate: :closed,
  }

  rhythm.tracks.atria.wait = 680
  rhythm.tracks.junction.wait = 1500
  rhythm
}

fn blocked_early_beat() -> Rhythm {
  Rhythm {
    title: "Blocked atrial ectopic",
    note: "The early P wave hides in a T wave, and reaches the junction before that has recovered. It still resets the sinus node, which explains the pause.",
    impulses: placed(:atria, [2740]),
  }
}

fn bigeminy() -> Rhythm {
  Rhythm {
    title: "Ventricular bigeminy",
    note: "A wide early beat follows each sinus beat. It climbs into the junction, which is still recovering when the next P wave arrives.",
    gate: :down_only,
    impulses: placed(:ventricles, [1440, 3040, 4640]),
  }
}

fn sinus_arrest() -> Rhythm {
  var rhythm = Rhythm {
    title: "Sinus arrest with escape",
    note: "The sinus node stops after three beats. The junction waits its full time and takes over, and its impulses also travel up to the upper chambers.",
    impulses: placed(:atria, [400, 1200, 2000], focus: :sinus),
  }

  rhythm.tracks.atria.has_pacemaker = false
  rhythm
}

fn flutter() -> Rhythm {
  var rhythm = Rhythm {
    title: "Atrial flutter, 4 to 1",
    note: "The upper chambers fire 300 times a minute. The junction's recovery lets only one wave in four pass, which protects the lower chambers.",
  }

  rhythm.tracks.atria.wait = 200
  rhythm.tracks.atria.recovery = 100
  rhythm.tracks.junction.delay = 160
  rhythm.tracks.junction.recovery = 500
  rhythm
}

fn fibrillation() -> Rhythm {
  times: List<Time> = [
    100, 290, 440, 660, 810, 970, 1210, 1360, 1530, 1680, 1930, 2090, 2240, 2460, 2610, 2770, 2920,
    3160, 3330, 3480, 3730, 3880, 4050, 4200, 4420, 4590, 4740, 4890, 5130, 5290, 5440, 5670, 5830,
  ]
  var rhythm = Rhythm {
    title: "Atrial fibrillation",
    note: "Waves reach the junction at irregular times, and most find it recovering. There are no P waves, and the QRS complexes are irregularly irregular.",
    impulses: placed(:atria, times, focus: :fibrillation),
  }

  rhythm.tracks.atria = Track { delay: 60, recovery: 80, wait: 800, has_pacemaker: false }
  rhythm.tracks.junction.slowing = 60

  // With one recovery period for all of them, waves this dense would pass almost regularly.
  recoveries: List<Recovery> = [420, 220, 300, 780, 240, 560, 340, 200, 660, 280, 480]
  for i, edit impulse in rhythm.impulses {
    impulse.trims.junction.recovery = recoveries[i % recoveries.size]
  }

  rhythm
}

fn ventricular_run() -> Rhythm {
  var rhythm = Rhythm {
    title: "A run of ventricular tachycardia",
    note: "Five wide beats come in a row from the lower chambers. The sinus node keeps its own time throughout, but its impulses stall at the junction.",
    gate: :down_only,
    impulses: placed(:ventricles, [2200, 2600, 3000, 3400, 3800]),
  }

  rhythm.tracks.ventricles.recovery = 240
  rhythm
}

fn pre_excitation() -> Rhythm {
  Rhythm {
    title: "Pre-excitation (WPW)",
    note: "Each sinus beat reaches the lower chambers by the extra pathway, ahead of the junction. So the PR interval is short, and the QRS is wide and begins with a slurred upstroke, the delta wave.",
    pathway: Pathway { ways: :both_ways },
  }
}

fn re_entry() -> Rhythm {
  var rhythm = Rhythm {
    title: "Re-entry tachycardia (AVRT)",
    note: "An early atrial impulse finds the pathway still recovering. It goes down the junction, up the pathway and round again, so one impulse makes five narrow beats. A second early impulse leaves the upper chambers recovering, which breaks the circuit, and the delta waves return.",
    impulses: placed(:atria, [1950, 3750]),
    pathway: Pathway { ways: :both_ways },
  }

  rhythm.tracks.junction = Track { delay: 100, recovery: 160, slowing: 100, wait: 1400 }
  rhythm
}
