// The trace on its ruled paper, in the units of outline.stet.
import ../rules/journeys { Journey }
import ../rules/outline { outline, paper_height, small_square }
import ../rules/rhythm { Tier }
import ../rules/timeline { Timeline }
import ../rules/trace { Shape, Wave }

const large_square = 5 * small_square

fn ruling(length: Int, gap: Int) -> Text {
  var path = ""
  for x in 0..=length by gap { path.add("M{x} 0V{paper_height}") }
  for y in 0..=paper_height by gap { path.add("M0 {y}H{length}") }
  path
}

pub view Paper(timeline: Timeline, highlighted: Journey? = none) {
  live length = timeline.rhythm.length.ms

  // The drawing fills the whole width, as the ladder does, however its height is rounded.
  <svg
    class="paper"
    viewBox="0 0 {@length} {paper_height}"
    preserveAspectRatio="none"
    role="img"
    aria-label="The trace"
  >
    <rect class="ground" width={@length} height={paper_height}/>
    <path class="small-squares" d={ruling(@length, small_square)}/>
    <path class="large-squares" d={ruling(@length, large_square)}/>
    if highlighted is some(journey) {
      own = trace.waves(timeline).filter(it => it.origin == journey.origin)
      for i, wave in own key i {
        is_first = own.find_where(it => it.shape == wave.shape) == i
        <Highlight wave={wave} tier={journey.tier} is_named={is_first}/>
      }
    }
    <polyline class="trace" points={outline(timeline)}/>
  </svg>
}

pub view Thumbnail(line: Str, length: Int) {
  <svg
    class="paper thumbnail"
    viewBox="0 0 {length} {paper_height}"
    preserveAspectRatio="none"
    aria-hidden="true"
  >
    <polyline class="sketch" points={line}/>
  </svg>
}

// A wave that a later lap repeats isn't named, since the names would run into each other.
view Highlight(wave: Wave, tier: Tier, is_named: Bool) {
  <g class={tier.name}>
    <rect class="highlight" x={wave.from} width={wave.to - wave.from} height={paper_height}/>
    if is_named {
      <text
        class="wave-name"
        x={(wave.from + wave.to) / 2}
        y={if name_of(wave.shape) == "QRS" { 90 } else { 970 }}
      >
        {name_of(wave.shape)}
      </text>
    }
  </g>
}

table name_of(shape: Shape) -> Str {
  :sinus_p or :ectopic_p or :inverted_p => "P"
  :flutter                              => "F"
  :fibrillation                         => "f"
  :narrow_qrs or :wide_qrs or :ventricular_qrs or :delta_qrs => "QRS"
  :upright_t or :inverted_t or :deep_t  => "T"
}
