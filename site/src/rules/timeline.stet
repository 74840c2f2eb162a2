// A timeline records what a rhythm does to the heart. Its claims are the page's three rules. Only
// this file can add to a timeline, and everything that's drawn is drawn from one.
import ./laws {
  crossing_time, has_cause, is_answered, is_cheated, is_gated, is_justified, is_overdue, is_paused,
  recovery_set, settled_cycle, time_left,
}
import ./rhythm { Gate, Rhythm, Tier, Tissue, Track, Trim, tier_of }

// Tissue that has rested for this long since it recovered isn't slowed at all.
pub const full_rest = 400

// An impulse that starts in the lower chambers, or enters them from the pathway, misses their fast
// fibers and takes this much longer.
pub const muscle_delay = 70

pub fn detour(tissue: Tissue, came_from: Tissue?) -> Int {
  if tissue == :ventricles and came_from != :junction { muscle_delay } else { 0 }
}

// The time between a pacemaker's beats, once it has settled and if nothing disturbs it. One that's
// held back by its own recovery gets no rest, and so has all of the track's slowing.
pub fn cycle(tier: Tier, track: Track) -> Int {
  claim result == settled_cycle(tier, track)

  max(track.wait, track.delay + track.slowing + detour(tier.tissue, none) + track.recovery)
}

expect cycle(:junction, Track { delay: 20, recovery: 40, slowing: 141, wait: 200 }) == 201

// `placed` has a position in the rhythm's impulses, and `conducted` has a position in the
// timeline's activations.
pub type Source = pacemaker | placed(Int) | conducted(Int)

// An impulse that reaches some tissue, which may or may not answer it.
pub data Arrival { tissue: Tissue, at: Int, source: Source }

// An impulse crosses some tissue from `start` until `crossed`, and that then recovers until
// `recovered`. `origin` is the position of the activation that the impulse began with.
pub data Activation {
  tissue: Tissue,
  start: Int,
  crossed: Int,
  recovered: Int,
  source: Source,
  origin: Int,
}

// `recovering` has the position of the activation that the tissue is recovering from.
pub type Obstacle = recovering(Int) | gate

pub data Stall { arrival: Arrival, obstacle: Obstacle }

pub type Timeline {
  pub readonly rhythm: Rhythm,
  pub readonly activations: List<Activation> = [],
  pub readonly stalls: List<Stall> = [],
}
  // Every activation has a cause, and shares the origin of the one that handed it on.
  claim every j, it in @activations {
    has_cause(@rhythm, @activations, j, it.tissue, it.start, it.source)
      and 0 <= it.origin <= j
      and it.origin == if it.source is :conducted(parent) { @activations[parent].origin } else { j }
  }
  // Every activation begins on the strip, and is over within 2.3 s.
  claim every it in @activations {
    it.start < @rhythm.length.ms and it.recovered < it.start + 2300
  }
  // No impulse activates tissue that is still recovering.
  claim every j, later in @activations {
    every i in 0..j {
      if @activations[i].tissue == later.tissue { @activations[i].recovered <= later.start }
    }
  }
  // Recovery follows the crossing, and lasts just as long as the teacher said.
  claim every j, it in @activations {
    0 <= it.start < it.crossed < it.recovered
      and it.recovered - it.crossed == recovery_set(@rhythm, @activations, j)
  }
  // So does the crossing itself, apart from what tired tissue and the lower chambers' muscle add.
  claim every j, it in @activations {
    it.crossed - it.start == crossing_time(@rhythm, @activations, j)
  }
  // A pacemaker fires only after its full waiting time has passed without another activation.
  claim every j, later in @activations {
    every i in 0..j {
      if later.source == :pacemaker and @activations[i].tissue == later.tissue {
        tier_of(later.tissue) is some(tier)
          and @activations[i].start + @rhythm.tracks.of(tier).wait <= later.start
      }
    }
  }
  // It never fires in a pause.
  claim every it in @activations {
    if it.source == :pacemaker {
      tier_of(it.tissue) is some(tier) and not is_paused(@rhythm.pauses, tier, it.start)
    }
  }
  // And it's never late, so a track that has one is never quiet for longer than that must take.
  claim every j, it in @activations {
    if tier_of(it.tissue) is some(tier) { not is_overdue(@rhythm, @activations, j, tier, it.start) }
  }
  // No impulse passes a shut gate.
  claim every it in @activations {
    if it.source is :conducted(parent) {
      not is_gated(@rhythm, @activations[parent].tissue, it.tissue)
    }
  }
  // Every stall is on the strip and has a cause too, and nothing stalls without a reason.
  claim every stall in @stalls {
    has_cause(
      @rhythm, @activations, @activations.size, stall.arrival.tissue, stall.arrival.at,
      stall.arrival.source,
    )
      and is_justified(@rhythm, @activations, stall)
      and stall.arrival.at < @rhythm.length.ms
  }
  // Nothing stalls for losing a tie that it should have won. So a pacemaker never fires at the very
  // moment that an impulse comes to reset it.
  claim every stall in @stalls {
    stall.obstacle == :gate or not is_cheated(@activations, stall.arrival)
  }
  // A pacemaker never stalls. Any other arrival stalls at most once, and not if it also passed.
  claim every j, stall in @stalls {
    stall.arrival.source != :pacemaker
      and (every i in 0..j { @stalls[i].arrival != stall.arrival })
      and every it in @activations {
        it.tissue != stall.arrival.tissue or it.source != stall.arrival.source
      }
  }

pub fn Timeline.new(take rhythm: Rhythm) -> Timeline { Timeline { rhythm } }

// The tissue that handed an impulse on. It's none where the impulse begins.
pub fn Timeline.came_from(self, source: Source) -> Tissue? {
  if source is :conducted(parent) { @activations[parent].tissue } else { none }
}

// The track where an activation's impulse began.
pub fn Timeline.first_tier(self, activation: Activation) -> Tier {
  tier_of(@activations[activation.origin].tissue) else panic("an impulse began on no track")
}

fn Timeline.latest(self, tissue: Tissue) -> Int? {
  @activations.find_last_where(activation => activation.tissue == tissue)
}

// When a tier's pacemaker will fire, unless something activates the tier first. The wait is counted
// from the start of the last activation, and the pacemaker also holds back until that has worn off.
// If it's paused by then, it fires when the pause ends.
pub fn Timeline.due(self, tier: Tier) -> Int? {
  claim every at: Int {
    is_overdue(@rhythm, @activations, @activations.size, tier, at)
      == (result is some(due) and at > due)
  }

  track = @rhythm.tracks.of(tier)
  if not track.has_pacemaker { return none }
  ready = if @latest(tier.tissue) is some(last) {
    max(@activations[last].start + track.wait, @activations[last].recovered)
  } else {
    track.wait
  }

  pause =
    @rhythm.pauses.first_where(it => it.tier == tier and it.from <= ready < it.to) else return ready
  pause.to
}

// Records what comes of an arrival, and returns whether it activated its tissue.
pub fn Timeline.receive(edit self, arrival: Arrival) -> Bool {
  proved require has_cause(
    @rhythm, @activations, @activations.size, arrival.tissue, arrival.at, arrival.source,
  )
  proved require arrival.at < @rhythm.length.ms
  proved require every it in @activations { it.start <= arrival.at }
  proved require every tier: Tier {
    not is_overdue(@rhythm, @activations, @activations.size, tier, arrival.at)
  }

  proved require not is_cheated(@activations, arrival)
  proved require if arrival.source == :pacemaker {
    tier_of(arrival.tissue) is some(tier) and @due(tier) == arrival.at
  } else {
    not is_answered(self, arrival.tissue, arrival.source)
  }

  // It answers this arrival and no other, and leaves the earlier activations as they were.
  spec count = old @activations.size
  claim identical(@rhythm, old @rhythm)
  claim @activations.size == count + Int(result)
  claim every i in 0..count { @activations[i] == (old @activations)[i] }
  claim if result {
    Activation { tissue, start, source, .. } = @activations[count]
    Arrival { tissue, at: start, source } == arrival
  } else {
    arrival.source != :pacemaker
  }

  claim every tissue: Tissue {
    every source: Source {
      is_answered(self, tissue, source)
        == (is_answered(old self, tissue, source)
          or (tissue == arrival.tissue and source == arrival.source))
    }
  }

  // It makes no pacemaker overdue, and an activation uses up some of the strip.
  claim every tier: Tier {
    if is_overdue(@rhythm, @activations, @activations.size, tier, arrival.at) {
      is_overdue(@rhythm, old @activations, count, tier, arrival.at)
    }
  }

  claim if result {
    time_left(self) < time_left(old self)
  } else {
    time_left(self) == time_left(old self)
  }

  if @obstacle_to(arrival) is some(obstacle) {
    @stalls.push(Stall { arrival, obstacle })
    return false
  }

  @activations.push(@activation_by(arrival))
  true
}

fn Timeline.obstacle_to(self, arrival: Arrival) -> Obstacle? {
  if arrival.source is :conducted(parent) {
    if is_shut(@rhythm.gate, @activations[parent].tissue, arrival.tissue) { return :gate }
  }

  latest = try @latest(arrival.tissue)
  if arrival.at < @activations[latest].recovered { :recovering(latest) } else { none }
}

table is_shut(gate: Gate, from: Tissue, to: Tissue) -> Bool {
  :closed               | :atria    | :junction => true
  :closed or :down_only | :junction | :atria    => true
  _                     | _         | _         => false
}

fn Timeline.activation_by(self, arrival: Arrival) -> Activation {
  proved require 0 <= arrival.at < @rhythm.length.ms
  proved require if arrival.source is :conducted(parent) { 0 <= parent < @activations.size }
  proved require if arrival.source is :placed(index) { 0 <= index < @rhythm.impulses.size }

  Arrival { tissue, at, source } = arrival
  origin = if source is :conducted(parent) {
    @activations[parent].origin
  } else {
    @activations.size
  }

  tier = tier_of(tissue) else {
    across = at + @rhythm.pathway.delay
    ready = across + @rhythm.pathway.recovery
    return Activation { tissue, start: at, crossed: across, recovered: ready, source, origin }
  }

  first_source = if source is :conducted(_) { @activations[origin].source } else { source }
  has_crossed = @activations.any(it => it.origin == origin and it.tissue == tissue)
  trim = if has_crossed { Trim {} } else { trim_for(@rhythm, first_source, tier) }
  track = @rhythm.tracks.of(tier)
  added = @slowing(tier, at) + detour(tissue, @came_from(source))
  crossed = at + (trim.delay else track.delay) + added
  recovered = crossed + (trim.recovery else track.recovery)
  Activation { tissue, start: at, crossed, recovered, source, origin }
}

// Only a placed impulse has trims of its own, which are for its first crossing of each track.
fn trim_for(rhythm: Rhythm, first_source: Source, tier: Tier) -> Trim {
  proved require if first_source is :placed(index) { 0 <= index < rhythm.impulses.size }

  if first_source is :placed(index) { rhythm.impulses[index].trims.of(tier) } else { Trim {} }
}

// The less that tissue has rested, the slower it conducts. That's what makes a Wenckebach rhythm.
fn Timeline.slowing(self, tier: Tier, at: Int) -> Int {
  proved require 0 <= at < @rhythm.length.ms

  rest = at - @activations[@latest(tier.tissue) else return 0].recovered
  @rhythm.tracks.of(tier).slowing * max(full_rest - rest, 0) / full_rest
}
