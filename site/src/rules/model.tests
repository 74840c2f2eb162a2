// A slow, plain heart that looks at every millisecond in turn. It shares no code with the real one.
import ./conduction { conduct }
import ./journeys { find_journeys }
import ./rhythm {
  Gate, Impulse, Pathway, Pause, PerTier, Rhythm, Tier, Track, Trim, Ways, untrimmed,
}

// Levels 0 to 2 are the tracks from the top down, and this is the pathway's.
const bypass = 3

// `first` is the tier and the time at which the impulse began. `route` has the levels that this
// branch of it has come through.
data Wave { first: (Int, Int), trims: PerTier<Trim>, came_from: Int?, route: Set<Int> = Set() }
data Tissue { wave: Wave? = none, started: Int = 0, crossed: Int = -1, recovered: Int = -1000 }

data Heart {
  tissues: List<Tissue> = List.filled(4, Tissue {}),
  crossings: Set<((Int, Int), Int)> = Set(),
  re_entrants: Set<(Int, Int)> = Set(),
  activations: List<(Int, Int, Int, Int, (Int, Int))> = [],
  stalls: List<(Int, Int)> = [],
}

fn Heart.touch(edit self, rhythm: Rhythm, level: Int, now: Int, wave: Wave) {
  rest = now - @tissues[level].recovered
  is_gated = match (wave.came_from else -1, level) {
    (0, 1) => rhythm.gate == :closed
    (1, 0) => rhythm.gate != :both_ways
    else => false
  }

  if rest < 0 or is_gated { return @stalls.push((now, level)) }
  var track = Track { delay: rhythm.pathway.delay, recovery: rhythm.pathway.recovery, wait: 200 }
  var trim = Trim {}
  if level != bypass {
    track = rhythm.tracks.of(Tier.all[level])
    if not @crossings.has((wave.first, level)) { trim = wave.trims.of(Tier.all[level]) }
  }

  @crossings.add((wave.first, level))
  var crossed: Int = now + (trim.delay else track.delay)
  if rest < 400 { crossed += track.slowing * (400 - rest) / 400 }
  if level == 2 and (wave.came_from is none or wave.came_from == bypass) { crossed += 70 }
  recovered = crossed + (trim.recovery else track.recovery)
  if wave.route.has(level) { @re_entrants.add(wave.first) }
  var onward = copy wave
  onward.route.add(level)
  @tissues[level] = Tissue { wave: onward, started: now, crossed, recovered }
  @activations.push((now, level, crossed, recovered, wave.first))
}

fn is_paused(rhythm: Rhythm, level: Int, now: Int) -> Bool {
  rhythm.pauses.any(pause => Int(pause.tier) == level and now >= pause.from and now < pause.to)
}

// The levels that feed each level, in the order in which they win a tie.
const feeders = [[1, bypass], [0, 2], [1, bypass], [0, 2]]

fn Heart.tick(edit self, rhythm: Rhythm, level: Int, now: Int) {
  for beside in feeders[level] {
    if level == bypass and rhythm.pathway.ways == if beside == 0 { :up_only } else { :down_only } {
      continue
    }

    if @tissues[beside].crossed != now { continue }
    wave = copy @tissues[beside].wave else continue
    if wave.came_from != level {
      @touch(rhythm, level, now, Wave { ..wave, came_from: beside })
    }
  }

  if level == bypass { return }
  for impulse in rhythm.impulses {
    if impulse.at != now or Int(impulse.tier) != level { continue }
    @touch(rhythm, level, now, Wave { first: (level, now), trims: impulse.trims, came_from: none })
  }

  track = rhythm.tracks.of(Tier.all[level])
  has_waited = now - @tissues[level].started >= track.wait and now >= @tissues[level].recovered
  if track.has_pacemaker and has_waited and not is_paused(rhythm, level, now) {
    @touch(rhythm, level, now, Wave { first: (level, now), trims: untrimmed, came_from: none })
  }
}

// The time between a pacemaker's beats, once it has been left to itself for a minute.
pub fn settled_gap(rhythm: Rhythm, tier: Tier) -> Int {
  undisturbed = Rhythm { tracks: rhythm.tracks }
  var heart = Heart {}
  for now in 0..60_000 { heart.tick(undisturbed, Int(tier), now) }
  [.., before, last] = heart.activations else panic("the pacemaker hardly fired")
  last.0 - before.0
}

fn expect_agreement(rhythm: Rhythm) {
  var heart = Heart {}
  for now in 0..rhythm.length.ms {
    for level in 0..3 { heart.tick(rhythm, level, now) }
    if rhythm.pathway.ways != :off { heart.tick(rhythm, bypass, now) }
  }

  timeline = conduct(rhythm)
  activations = timeline.activations.map(it => {
    first = timeline.activations[it.origin]
    (it.start, Int(it.tissue), it.crossed, it.recovered, (Int(first.tissue), first.start))
  })

  expect activations.sorted() == heart.activations
  expect timeline.stalls.map(it => (it.arrival.at, Int(it.arrival.tissue))).sorted() == heart.stalls
  re_entrants = find_journeys(timeline).filter(it => it.re_enters())
  expect Set.of(re_entrants.map(it => (Int(it.tier), it.at))) == heart.re_entrants
}

test "any rhythm is conducted as the plain heart conducts it" (rhythm: Rhythm) {
  set_time_limit(120s)
  expect_agreement(rhythm)
  if not rhythm.pauses.is_empty() { expect_agreement(Rhythm { ..rhythm, pauses: [] }) }
  if rhythm.pathway.ways != :off { expect_agreement(Rhythm { ..rhythm, pathway: Pathway {} }) }
}

// Every time here is a multiple of 80 ms, so impulses, recoveries, pacemakers and pauses often
// coincide.
type Slot = Int where 0 <= it < 30
type Steps = Int where 1 <= it <= 4

test "so is a rhythm that's full of ties" (
  places: List<(Tier, Slot)>,
  stops: List<(Tier, Slot, Steps)>,
  timings: [(Steps, Steps); 3],
  gate: Gate,
  extra: (Ways, Steps, Steps),
) {
  set_time_limit(120s)
  var rhythm = Rhythm { gate }
  for level, (delay, recovery) in timings {
    wait = 80 * (delay + recovery + 2 * level + 1)
    rhythm.tracks.of(Tier.all[level]) = Track { delay: 80 * delay, recovery: 80 * recovery, wait }
  }

  for (tier, slot) in places[..min(places.size, 40)] {
    rhythm.impulses.push(Impulse { tier, at: 80 * slot })
  }

  expect_agreement(rhythm)
  for (tier, slot, steps) in stops {
    pause = Pause { tier, from: 80 * slot, to: 80 * (slot + steps) }
    if not rhythm.pauses.any(it => it.meets(pause)) { rhythm.pauses.push(pause) }
  }

  expect_agreement(rhythm)

  rhythm.pathway = Pathway { ways: extra.0, delay: 80 * extra.1, recovery: 80 * extra.2 }
  expect_agreement(rhythm)

  // What the lower chambers hand on after their 70 ms of muscle can tie once that's made up to 80.
  rhythm.tracks.ventricles.delay += 10
  expect_agreement(rhythm)
}

// Recoveries this short let most impulses go round, and let two branches each reach one chamber.
type Brief = Int where 40 <= it <= 120

test "and so is one that circles" (rhythm: Rhythm, recoveries: [Brief; 4], ways: Ways) {
  set_time_limit(120s)
  var quick = Rhythm {
    ..rhythm,
    pathway: Pathway { ..rhythm.pathway, ways, recovery: recoveries[3] },
  }

  for tier in Tier.all { quick.tracks.of(tier).recovery = recoveries[Int(tier)] }
  expect_agreement(quick)
}
