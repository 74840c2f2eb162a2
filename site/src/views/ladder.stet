// The ladder diagram: three tiers, the hatched recovery periods, and the lines of each journey.
import ../rules/conduction { goes_on }
import ../rules/journeys { Journey, Key }
import ../rules/rhythm { Tier, Tissue }
import ../rules/timeline { Activation, Stall, Timeline }
import ./geometry {
  Band, across, band, down, entrance, exits, is_downward, recovery_band, starting_point,
}

// With more laps than this, lines of the usual width would run together.
const crowded_laps = 40

// It draws only the journeys that it's given, which are the timeline's. What's drawn later takes a
// click first, and ladder_editor.css gives that order in full.
pub view Ladder(timeline: Timeline, journeys: [Journey], selected: Key? = none, on.grab: Journey) {
  live length = timeline.rhythm.length.ms
  live lines = journeys.map(journey => lines_of(timeline, journey))

  <svg class="ladder" role="img" aria-label="The ladder" class.has-selection={selected is not none}>
    <defs>
      <pattern
        id="hatch"
        width="6"
        height="6"
        patternUnits="userSpaceOnUse"
        patternTransform="rotate(45)"
      >
        <rect class="hatch-ground" width="6" height="6"/>
        <rect class="hatch-line" width="1" height="6"/>
      </pattern>
    </defs>
    <Rails length={@length}/>
    // The inner drawing cuts off whatever runs past the end of the strip.
    <svg>
      for i, journey in journeys key i {
        for j, activation in journey.activations key j {
          has_handle = journey.id == selected and not journey.repeats(activation)
          <Recovery activation={activation} length={@length} is_selected={has_handle}/>
        }
      }
      for i, journey in journeys key i {
        <Reach on.grab={on.grab(journey)} lines={@lines[i]}/>
      }
      for i, journey in journeys key i {
        <Route
          on.grab={on.grab(journey)}
          timeline={timeline}
          journey={journey}
          lines={@lines[i]}
          is_selected={journey.id == selected}
        />
      }
    </svg>
    for i, journey in journeys key i {
      <Origin
        journey={journey}
        number={i + 1}
        length={@length}
        is_selected={journey.id == selected}
      />
    }
  </svg>
}

view Rails(length: Int) {
  for time in 0..=length by 200 {
    x = across(time, length)
    <line
      class="tick"
      class.second={time % 1000 == 0}
      x1="{x}%"
      x2="{x}%"
      y1="{down(band(:atria).top)}%"
      y2="{down(band(:ventricles).bottom)}%"
    />
  }
  for y in Tier.all.map(tier => band(tier).top) + [band(:ventricles).bottom] {
    <line class="rail" x1="0" x2="100%" y1="{down(y)}%" y2="{down(y)}%"/>
  }
}

view Recovery(activation: Activation, length: Int, is_selected: Bool) {
  Activation { tissue, start, recovered, .. } = activation
  Band { top, bottom } = recovery_band(tissue)

  <rect
    class="recovery in-{tissue.name}"
    class.selected={is_selected}
    x="{across(start, length)}%"
    width="{across(recovered - start, length)}%"
    y="{down(top)}%"
    height="{down(bottom - top)}%"
    fill="url(#hatch)"
  />
}

// A line crosses some tissue, and `is_repeat` if its impulse has crossed that before. A chamber's
// ends at its far edge, and if the impulse goes on from there, a thin one turns back to the rail.
type Stroke = crossing(tissue: Tissue, is_repeat: Bool) | turn

// Its ends are percentages of the ladder.
data Line { stroke: Stroke, x1: F64, y1: F64, x2: F64, y2: F64 }

fn lines_of(timeline: Timeline, journey: Journey) -> List<Line> {
  length = timeline.rhythm.length.ms
  var lines = List<Line>()
  for activation in journey.activations {
    (tissue, came_from) = (activation.tissue, timeline.came_from(activation.source))
    (x1, x2) = (across(activation.start, length), across(activation.crossed, length))
    y1 = down(entrance(tissue, came_from))
    for exit in exits(tissue, came_from) {
      y2 = down(exit)
      lines.push(Line { stroke: :crossing(tissue, journey.repeats(activation)), x1, y1, x2, y2 })
      if turns_back(timeline, activation) {
        lines.push(Line { stroke: :turn, x1: x2, y1: y2, x2, y2: y1 })
      }
    }
  }

  lines
}

fn turns_back(timeline: Timeline, activation: Activation) -> Bool {
  activation.tissue is :atria | :ventricles
    and timeline.came_from(activation.source) is not none
    and goes_on(timeline, activation)
}

// A thin line is hard to catch, so each has an unseen wide one.
view Reach(lines: [Line], on.grab) {
  <g class="reach" on.pointerdown={on.grab()}>
    for i, it in lines key i {
      <line x1="{it.x1}%" y1="{it.y1}%" x2="{it.x2}%" y2="{it.y2}%"/>
    }
  </g>
}

// What's seen of a journey: its lines, its stalls and its delay in the junction.
view Route(timeline: Timeline, journey: Journey, lines: [Line], is_selected: Bool, on.grab) {
  live length = timeline.rhythm.length.ms

  <g
    on.pointerdown={on.grab()}
    class="journey {journey.tier.name}"
    class.selected={is_selected}
    class.crowded={journey.count_of(:junction) > crowded_laps}
  >
    for i, it in lines key i {
      <line
        class={if it.stroke is :crossing(tissue, _) { "crossing in-{tissue.name}" } else { "turn" }}
        class.repeat={it.stroke is :crossing(_, true)}
        x1="{it.x1}%"
        y1="{it.y1}%"
        x2="{it.x2}%"
        y2="{it.y2}%"
      />
    }
    for i, stall in journey.stalls key i {
      if timeline.came_from(stall.arrival.source) is some(came_from) {
        <Stop stall={stall} came_from={came_from} length={@length}/>
      }
    }
    if journey.activation_of(:junction) is some(crossing) {
      <text
        class="delay"
        x="{across((crossing.start + crossing.crossed) / 2, @length)}%"
        y="{down(band(:junction).middle())}%"
        dx={if journey.tier == :junction { 14 } else { 7 }}
      >
        "{crossing.crossed - crossing.start}"
      </text>
    }
  </g>
}

// A stall is drawn in the usual way, as a stub that ends in a bar. At the gate, the bar lies on the
// rail. At the pathway, a longer stub ends in a cross, clear of a stall at the junction.
view Stop(stall: Stall, came_from: Tissue, length: Int) {
  tissue = stall.arrival.tissue
  depth = if stall.obstacle == :gate { 0 } else if tissue == :pathway { 28 } else { 15 }
  tip = if is_downward(tissue, came_from) { depth } else { -depth }

  <svg
    class="stall in-{tissue.name}"
    x="{across(stall.arrival.at, length)}%"
    y="{down(entrance(tissue, came_from))}%"
  >
    if tissue == :pathway {
      <path class="stub" d="M0 0V{tip}"/>
      <path class="cross" d="M-4 {tip - 4}l8 8m0 -8l-8 8"/>
    } else {
      <path class="stub" d="M0 0L{depth / 4} {tip}"/>
      <path class="bar" d="M{depth / 4 - 6} {tip}h12"/>
    }
  </svg>
}

// A pacemaker's impulse is a ring, and a placed one is a solid diamond.
view Origin(journey: Journey, number: Int, length: Int, is_selected: Bool) {
  <svg
    class="origin {journey.tier.name}"
    class.selected={is_selected}
    class.false-start={journey.origin is none}
    x="{across(journey.at, length)}%"
    y="{down(starting_point(journey.tier))}%"
  >
    match journey.id {
      :placed(_) => <rect
        class="placed"
        x="-9"
        y="-9"
        width="18"
        height="18"
        rx="3"
        transform="rotate(45)"
      />
      :natural(_, _) => <circle class="natural" r="9.5"/>
    }
    <text>"{number}"</text>
  </svg>
}
