// A rhythm is what the teacher writes: three tracks of tissue, the impulses placed on them, their
// pacemakers' pauses, and an extra pathway. Every time is a whole number of milliseconds.
import json { Json }

pub table Tier | label: Str       | place: Str           | letters: Str | tissue: Tissue {
  atria        | "Upper chambers" | "the upper chambers" | "A"          | :atria
  junction     | "Junction"       | "the junction"       | "AV"         | :junction
  ventricles   | "Lower chambers" | "the lower chambers" | "V"          | :ventricles
}

// Whatever an impulse can activate. Only a tier has a track, and so a pacemaker, slowing, placed
// impulses and trims.
pub type Tissue = atria | junction | ventricles | pathway

pub table tier_of(tissue: Tissue) -> Tier? {
  :atria      => some(:atria)
  :junction   => some(:junction)
  :ventricles => some(:ventricles)
  :pathway    => none
}

pub fn Tissue.place(self) -> Str { tier_of(self)?.place else "the pathway" }

pub data PerTier<T> { atria: T, junction: T, ventricles: T }

pub fn PerTier.of(self, tier: Tier) -> edit T {
  match tier {
    :atria => @atria
    :junction => @junction
    :ventricles => @ventricles
  }
}

pub const least_delay = 20
pub const most_delay = 400
pub const least_recovery = 40
pub const most_recovery = 1500
pub const most_slowing = 300
pub const least_wait = 200
pub const most_wait = 3000
pub const most_impulses = 120
pub const most_pauses = 120

pub type Time = Int where 0 <= it < 10_000
pub type Delay = Int where least_delay <= it <= most_delay
pub type Recovery = Int where least_recovery <= it <= most_recovery
pub type Slowing = Int where 0 <= it <= most_slowing
pub type Wait = Int where least_wait <= it <= most_wait

pub data Track {
  delay: Delay,          // How long an impulse takes to cross rested tissue.
  recovery: Recovery,    // How long the tissue can't be activated once it has been crossed.
  slowing: Slowing = 0,  // What's added to the delay when the tissue has only just recovered.
  wait: Wait,            // How long the pacemaker waits after the tissue was last activated.
  has_pacemaker: Bool = true,
}

// Which impulses may pass between the upper chambers and the junction.
pub table Gate | label: Str {
  both_ways    | "Both ways"
  down_only    | "Down only"
  closed       | "Neither way"
}

// Which impulses the extra pathway takes.
pub table Ways | label: Str {
  off          | "Off"
  both_ways    | "Both ways"
  down_only    | "Down only"
  up_only      | "Up only"
}

// It joins the upper and lower chambers directly, and keeps its timing while it's off.
pub data Pathway { ways: Ways = :off, delay: Delay = 30, recovery: Recovery = 340 }

// Where in the upper chambers a placed impulse starts. That changes its name and its wave on the
// trace, and not how it travels.
pub table Focus | label: Str {
  ectopic       | "Ectopic focus"
  sinus         | "Sinus node"
  fibrillation  | "Fibrillation"
}

// One impulse's own timing on one track. Whatever is none follows the track.
pub data Trim { delay: Delay? = none, recovery: Recovery? = none }

pub const untrimmed = PerTier { atria: Trim {}, junction: Trim {}, ventricles: Trim {} }

pub data Impulse { tier: Tier, at: Time, focus: Focus = :ectopic, trims: PerTier<Trim> = untrimmed }

// A tier's pacemaker doesn't fire from `from` until just before `to`.
pub data Pause { tier: Tier, from: Time, to: Time } where from < to

// Whether they're one pacemaker's, and touch or overlap.
pub fn Pause.meets(self, other: Pause) -> Bool {
  @tier == other.tier and @from <= other.to and other.from <= @to
}

// Pauses that would meet are one pause.
pub type Pauses = List<Pause> where it.size <= most_pauses and are_apart(it)

pub fn are_apart(pauses: [Pause]) -> Bool {
  every j, later in pauses {
    every i in 0..j { not pauses[i].meets(later) }
  }
}

pub table Length | ms: Int {
  six            | 6000
  eight          | 8000
  ten            | 10_000
}

pub const healthy_tracks = PerTier {
  atria: Track { delay: 80, recovery: 160, wait: 800 },
  junction: Track { delay: 80, recovery: 300, wait: 1400 },
  ventricles: Track { delay: 80, recovery: 280, wait: 2000 },
}

pub data Rhythm {
  title: Text = "",
  note: Text = "",
  length: Length = :six,
  tracks: PerTier<Track> = healthy_tracks,
  gate: Gate = :both_ways,
  impulses: List<Impulse> = [],
  pauses: Pauses = [],
  pathway: Pathway = Pathway {},
} where impulses.size <= most_impulses

pub Rhythm is Json

pub fn Rhythm.name(self) -> Text {
  if @title.is_blank() { "Untitled rhythm" } else { @title.trim() }
}

// Those that begin before the strip ends, in the order of time.
pub fn Rhythm.pauses_on_strip(self) -> List<Pause> {
  @pauses.filter(it => it.from < @length.ms).sorted_by(it => it.from)
}
