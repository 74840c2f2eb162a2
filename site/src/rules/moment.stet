// What each tissue and each pacemaker is doing at one moment of a timeline.
import ./rhythm { Tier, Tissue }
import ./timeline { Activation, Stall, Timeline }

// How long the heart goes on showing a stall, which itself takes no time.
const stall_shows_ms = 160

pub table Phase | label: Str {
  ready         | "Ready"
  conducting    | "Conducting"
  recovering    | "Recovering"
}

// The activation that the tissue is busy with, if any.
pub fn busy_with(timeline: Timeline, tissue: Tissue, time: Int) -> Activation? {
  timeline.activations.first_where(it => it.tissue == tissue and it.start <= time < it.recovered)
}

pub fn phase(timeline: Timeline, tissue: Tissue, time: Int) -> Phase {
  activation = busy_with(timeline, tissue, time) else return :ready
  if time < activation.crossed { :conducting } else { :recovering }
}

pub fn recent_stalls(timeline: Timeline, time: Int) -> List<Stall> {
  timeline.stalls.filter(it => 0 <= time - it.arrival.at < stall_shows_ms)
}

pub fn has_just_stalled(timeline: Timeline, tissue: Tissue, time: Int) -> Bool {
  recent_stalls(timeline, time).any(it => it.arrival.tissue == tissue)
}

// One spell of a pacemaker's waiting. It ends when the pacemaker fires, is reset, or runs out of
// strip.
pub data Spell { from: Int, to: Int, did_fire: Bool }

pub fn spells(timeline: Timeline, tier: Tier) -> List<Spell> {
  claim never panics

  // A lane marks each beat that its pacemaker fired and no other, and only after a full wait.
  claim result.filter(it => it.did_fire).map(it => it.to)
    == timeline.activations
      .filter(it => it.tissue == tier.tissue and it.source == :pacemaker)
      .map(it => it.start)
  claim every it in result {
    if it.did_fire { it.to - it.from >= timeline.rhythm.tracks.of(tier).wait }
  }

  if not timeline.rhythm.tracks.of(tier).has_pacemaker { return [] }
  var found = List<Spell>(), from = 0
  for it in timeline.activations {
    if it.tissue != tier.tissue { continue }
    found.push(Spell { from, to: it.start, did_fire: it.source == :pacemaker })
    from = it.start
  }

  found.push(Spell { from, to: timeline.rhythm.length.ms, did_fire: false })
  found
}

// How much of its waiting time a pacemaker has got through, from 0 to 1. It's none if it's off.
pub fn charge(timeline: Timeline, tier: Tier, time: Int) -> F64? {
  spell = try spells(timeline, tier).last_where(it => it.from <= time)
  progress(spell.from, spell.from + timeline.rhythm.tracks.of(tier).wait, time)
}

// How far `time` is through a span, from 0 to 1.
pub fn progress(from: Int, to: Int, time: Int) -> F64 {
  (F64(time - from) / F64(to - from)).clamp(0.0, 1.0)
}
