// The ladder diagram: three tiers, the hatched recovery periods, and the lines of each journey.
import ../rules/journeys { Journey, Key }
import ../rules/rhythm { Tier, Tissue }
import ../rules/timeline { Activation, Stall, Timeline }
import ./geometry { across, band, band_of, down, entrance, exits, is_downward, starting_point }

// It draws only the journeys that it's given, which are the timeline's.
pub view Ladder(timeline: Timeline, journeys: [Journey], selected: Key? = none, on.grab: Journey) {
  live length = timeline.rhythm.length.ms

  <svg class="ladder" role="img" aria-label="The ladder" class.has-selection={selected is not none}>
    <defs>
      <pattern
        id="hatch"
        width="6"
        height="6"
        patternUnits="userSpaceOnUse"
        patternTransform="rotate(45)"
      >
        <rect class="hatch-ground" width="6" height="6"/>
        <rect class="hatch-line" width="1" height="6"/>
      </pattern>
    </defs>
    <Rails length={@length}/>
    // The inner drawing cuts off whatever runs past the end of the strip.
    <svg>
      for i, journey in journeys key i {
        for j, activation in journey.activations key j {
          <Recovery activation={activation} length={@length} is_selected={journey.id == selected}/>
        }
      }
      for i, journey in journeys key i {
        <Lines
          on.grab={on.grab(journey)}
          timeline={timeline}
          journey={journey}
          is_selected={journey.id == selected}
        />
      }
    </svg>
    for i, journey in journeys key i {
      <Origin
        journey={journey}
        number={i + 1}
        length={@length}
        is_selected={journey.id == selected}
      />
    }
  </svg>
}

view Rails(length: Int) {
  for time in 0..=length by 200 {
    x = across(time, length)
    <line
      class="tick"
      class.second={time % 1000 == 0}
      x1="{x}%"
      x2="{x}%"
      y1="{down(band(:atria).top)}%"
      y2="{down(band(:ventricles).bottom)}%"
    />
  }
  for y in Tier.all.map(tier => band(tier).top) + [band(:ventricles).bottom] {
    <line class="rail" x1="0" x2="100%" y1="{down(y)}%" y2="{down(y)}%"/>
  }
}

view Recovery(activation: Activation, length: Int, is_selected: Bool) {
  Activation { tissue, start, recovered, .. } = activation

  <rect
    class="recovery in-{tissue.name}"
    class.selected={is_selected}
    x="{across(start, length)}%"
    width="{across(recovered - start, length)}%"
    y="{down(band_of(tissue).top)}%"
    height="{down(band_of(tissue).bottom - band_of(tissue).top)}%"
    fill="url(#hatch)"
  />
}

view Lines(timeline: Timeline, journey: Journey, is_selected: Bool, on.grab) {
  live length = timeline.rhythm.length.ms

  <g on.pointerdown={on.grab()} class="journey {journey.tier.name}" class.selected={is_selected}>
    for i, activation in journey.activations key i {
      came_from = timeline.came_from(activation.source)
      for exit in exits(activation.tissue, came_from) {
        (x1, x2) = (across(activation.start, @length), across(activation.crossed, @length))
        (y1, y2) = (down(entrance(activation.tissue, came_from)), down(exit))
        <line
          class="crossing in-{activation.tissue.name}"
          x1="{x1}%"
          y1="{y1}%"
          x2="{x2}%"
          y2="{y2}%"
        />
        <line class="reach" x1="{x1}%" y1="{y1}%" x2="{x2}%" y2="{y2}%"/>
      }
    }
    for i, stall in journey.stalls key i {
      if timeline.came_from(stall.arrival.source) is some(came_from) {
        <Stop stall={stall} came_from={came_from} length={@length}/>
      }
    }
    if journey.activation_of(:junction) is some(crossing) {
      <text
        class="delay"
        x="{across((crossing.start + crossing.crossed) / 2, @length)}%"
        y="{down(band(:junction).middle())}%"
        dx={if journey.tier == :junction { 14 } else { 7 }}
      >
        "{crossing.crossed - crossing.start}"
      </text>
    }
  </g>
}

// A stall is drawn in the usual way, as a stub that ends in a bar. At the gate, the bar lies on the
// rail.
view Stop(stall: Stall, came_from: Tissue, length: Int) {
  tissue = stall.arrival.tissue
  depth = if stall.obstacle == :gate { 0 } else { 15 }
  reach = if is_downward(tissue, came_from) { depth } else { -depth }

  <svg
    class="stall in-{tissue.name}"
    x="{across(stall.arrival.at, length)}%"
    y="{down(entrance(tissue, came_from))}%"
  >
    <path class="stub" d="M0 0L{depth / 4} {reach}"/>
    <path class="bar" d="M{depth / 4 - 6} {reach}h12"/>
  </svg>
}

// A pacemaker's impulse is a ring, and a placed one is a solid diamond.
view Origin(journey: Journey, number: Int, length: Int, is_selected: Bool) {
  <svg
    class="origin {journey.tier.name}"
    class.selected={is_selected}
    class.false-start={journey.origin is none}
    x="{across(journey.at, length)}%"
    y="{down(starting_point(journey.tier))}%"
  >
    match journey.id {
      :placed(_) => <rect
        class="placed"
        x="-9"
        y="-9"
        width="18"
        height="18"
        rx="3"
        transform="rotate(45)"
      />
      :natural(_, _) => <circle class="natural" r="9.5"/>
    }
    <text>"{number}"</text>
  </svg>
}
