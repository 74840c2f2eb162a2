// The schematic heart, seen from the front, at one moment of a timeline.
import math { pi }
import ../rules/journeys { kind_of }
import ../rules/moment { busy_with, charge, progress, recent_stalls }
import ../rules/rhythm { Tier, Tissue }
import ../rules/timeline { Activation, Timeline }

const upper_outline = "M120 66C112 50 84 44 62 50C36 58 26 88 38 114C80 120 160 112 201 104C210 84 204 62 184 54C162 44 130 50 120 66Z"
const upper_cavities = "M110 74C102 60 82 56 66 61C48 68 41 88 46 105C66 108 90 107 110 105ZM130 73C140 59 164 56 180 64C193 70 197 84 193 96C172 100 150 102 130 104Z"
const lower_outline = "M39 122C80 128 162 120 202 112C220 152 202 206 160 230C148 237 133 235 119 229C76 209 43 168 39 122Z"
const lower_cavities = "M60 138C76 139 94 138 108 137C110 160 114 182 120 202C92 188 68 164 60 138ZM138 134C154 132 170 130 185 127C192 154 182 186 157 205C147 184 140 160 138 134Z"

const upper_fibers =
  "M66 58C60 96 84 114 120 112M66 58C98 50 118 72 120 112M66 58C100 44 150 46 186 62"

const right_bundle = "M122 132C119 166 126 196 133 221C98 209 60 176 49 138"
const left_bundle = "M122 132C130 166 140 196 155 221C188 202 208 160 197 124"

data Point { x: Int, y: Int }

const av_node = Point { x: 120, y: 119 }
const pathway_middle = Point { x: 190, y: 110 }

table pacemaker_site(tier: Tier) -> Point {
  :atria      => Point { x: 66, y: 58 }
  :junction   => av_node
  :ventricles => Point { x: 189, y: 180 }
}

// Where an activation spreads out from.
fn spreads_from(timeline: Timeline, tier: Tier, activation: Activation) -> Point {
  if timeline.came_from(activation.source) is some(came_from) {
    if came_from == :pathway { return pathway_middle }
    return if tier == :atria { av_node } else { Point { x: 130, y: 176 } }
  }

  is_sinus = kind_of(timeline.rhythm, tier, activation.source) == :sinus
  if tier == :atria and not is_sinus { Point { x: 192, y: 72 } } else { pacemaker_site(tier) }
}

// Muscle squeezes and lets go again between its activation and the end of its recovery.
fn squeeze(activation: Activation?, time: Int) -> F64 {
  busy = activation else return 1.0
  1.0 - 0.07 * (progress(busy.start, busy.recovered, time) * pi).sin()
}

pub view Heart(timeline: Timeline, time: Int) {
  <svg class="heart" viewBox="22 0 196 240" role="img" aria-label="A schematic heart">
    <path class="vein" d="M68 60V18"/>
    <path class="artery" d="M114 72C106 16 168 10 172 56"/>
    <path class="artery branch" d="M126 30L121 9M141 26V6M156 30L161 10"/>
    <Chambers
      timeline={timeline}
      time={time}
      tier={:atria}
      outline={upper_outline}
      cavities={upper_cavities}
    >
      <path class="fiber" d={upper_fibers}/>
    </Chambers>
    <Chambers
      timeline={timeline}
      time={time}
      tier={:ventricles}
      outline={lower_outline}
      cavities={lower_cavities}
    >
      <path class="fiber" d={right_bundle}/>
      <path class="fiber" d={left_bundle}/>
    </Chambers>
    <Bridge timeline={timeline} time={time} tissue={:junction} middle={av_node} width={21}/>
    if timeline.rhythm.pathway.ways != :off {
      <Bridge timeline={timeline} time={time} tissue={:pathway} middle={pathway_middle} width={13}/>
    }
    for tier in Tier.all {
      if charge(timeline, tier, time) is some(part) { <Pacemaker tier={tier} part={part}/> }
    }
    <Sparks timeline={timeline} time={time} tissue={:junction} middle={av_node}/>
    <Sparks timeline={timeline} time={time} tissue={:pathway} middle={pathway_middle}/>
    for (tissue, is_by_pathway) in barriers(timeline, time) key (tissue, is_by_pathway) {
      <Barrier tissue={tissue} is_by_pathway={is_by_pathway}/>
    }
  </svg>
}

view Chambers(
  timeline: Timeline,
  time: Int,
  tier: Tier,
  outline: Str,
  cavities: Str,
  children: view(),
) {
  live busy = busy_with(timeline, tier.tissue, time)

  <g
    class="chambers of-{tier.name}"
    transform="translate(120 116) scale({squeeze(@busy, time).to_fixed(3)}) translate(-120 -116)"
  >
    <clipPath id="outline-{Int(tier)}"><path d={outline}/></clipPath>
    <path class="muscle" d={outline}/>
    if @busy is some(activation) {
      from = spreads_from(timeline, tier, activation)
      reach = if timeline.came_from(activation.source) == :junction { 108.0 } else { 164.0 }
      <circle
        class="wave {timeline.first_tier(activation).name}"
        clip-path="url(#outline-{Int(tier)})"
        cx={from.x}
        cy={from.y}
        r={(reach * progress(activation.start, activation.crossed, time)).round()}
        opacity={glow(activation, time)}
      />
    }
    <path class="cavity" d={cavities}/>
    children()
  </g>
}

// Tissue fades as it recovers, but keeps some color until it's ready.
fn glow(activation: Activation, time: Int) -> F64 {
  if time < activation.crossed { return 0.95 }
  (0.62 - 0.4 * progress(activation.crossed, activation.recovered, time)).round_to(2)
}

// The junction or the pathway, each of which joins the chambers.
view Bridge(timeline: Timeline, time: Int, tissue: Tissue, middle: Point, width: Int) {
  (x, y) = (middle.x - width / 2, middle.y - 19)

  <rect class="node of-{tissue.name}" x={x} y={y} width={width} height="38" rx={width / 2}/>
  if busy_with(timeline, tissue, time) is some(activation) {
    <rect
      class="wave in-{tissue.name} {timeline.first_tier(activation).name}"
      x={x}
      y={y}
      width={width}
      height="38"
      rx={width / 2}
      opacity={glow(activation, time)}
    />
  }
}

view Sparks(timeline: Timeline, time: Int, tissue: Tissue, middle: Point) {
  if busy_with(timeline, tissue, time) is some(activation) and time < activation.crossed {
    part = progress(activation.start, activation.crossed, time)
    for i, drop in sparks(timeline.came_from(activation.source), part) key i {
      <circle class="spark" cx={F64(middle.x) + 0.5} cy={(F64(middle.y) + drop).round()} r="6"/>
    }
  }
}

// How far below a bridge's middle the impulse is, on its way through.
fn sparks(came_from: Tissue?, part: F64) -> List<F64> {
  match came_from {
    none => [-19.0 * part, 19.0 * part]
    some(:atria) => [38.0 * part - 19.0]
    some(_) => [19.0 - 38.0 * part]
  }
}

// The ring closes as the pacemaker's waiting time runs out.
view Pacemaker(tier: Tier, part: F64) {
  site = pacemaker_site(tier)

  <g class="pacemaker {tier.name}" transform="translate({site.x} {site.y}) rotate(-90)">
    <circle class="dial" r="7"/>
    <circle
      class="charge"
      r="3.5"
      pathLength="100"
      stroke-dasharray="{(part * 100.0).to_fixed(0)} 100"
    />
  </g>
}

// Each tissue where something has just stalled, and whether that was in or beside the pathway.
fn barriers(timeline: Timeline, time: Int) -> Set<(Tissue, Bool)> {
  Set.of(recent_stalls(timeline, time).map(it => {
    tissue = it.arrival.tissue
    (tissue, tissue == :pathway or timeline.came_from(it.arrival.source) == :pathway)
  }))
}

view Barrier(tissue: Tissue, is_by_pathway: Bool) {
  (x, width) = if is_by_pathway { (pathway_middle.x - 12, 25) } else { (av_node.x - 18, 37) }
  y = match tissue {
    :atria => 84
    :junction => 100
    :pathway => pathway_middle.y
    :ventricles => if is_by_pathway { 136 } else { 146 }
  }

  <rect class="barrier at-{tissue.name}" x={x} y={y - 4} width={width} height="8" rx="4"/>
}
