// The sheet to print, and its options. Without the explanation, the trace is all that it gives
// away.
import icons { Icon }
import ../rules/measurements { measure }
import ../rules/rhythm { Pathway, Tier, Track }
import ../rules/sheet_code { coded_trace }
import ../state/editor
import ./explanation { Explanation, Measurements }
import ./ladder { Ladder }
import ./lanes { Lanes }
import ./legend { Legend }
import ./paper { Paper }
import ./strip

// Real paper runs at 25 mm a second.
const ms_per_mm = 40

var has_explanation = false
var is_true_size = false

pub view Handout() {
  <div class="options">
    <div class="segmented" role="group" aria-label="What to print">
      <button aria-pressed={not @has_explanation} on.click={@has_explanation = false}>
        "Without explanation"
      </button>
      <button aria-pressed={@has_explanation} on.click={@has_explanation = true}>
        "With explanation"
      </button>
    </div>
    <label><input type="checkbox" checked={edit @is_true_size}/>"True size, 25 mm a second"</label>
    <button class="primary" on.click={Window.print()}><Icon name={icons.printer}/>"Print"</button>
  </div>
  <div class="desk">
    <article class="handout light" aria-label="The sheet">
      if @has_explanation { <Answers/> } else { <Worksheet/> }
    </article>
  </div>
}

view Worksheet() {
  <header>
    <h2>"Read this rhythm"</h2>
    <Code/>
    <p class="blank name">"Name"</p>
    <p class="blank">"Date"</p>
  </header>
  <Strips/>
  <div class="blanks">
    for it in measure(editor.timeline, editor.journeys) { <p class="blank">{it.name}</p> }
  </div>
  <p>"Draw the ladder under the trace. Where does each beat start, and which impulses stall?"</p>
  <div class="writing"><p class="blank"></p><p class="blank"></p><p class="blank"></p></div>
}

view Answers() {
  <header>
    <h2 dir="auto">{editor.rhythm.name()}</h2>
    <Code/>
    <Measurements/>
  </header>
  if not editor.rhythm.note.is_blank() { <p class="note" dir="auto">{editor.rhythm.note}</p> }
  <Strips/>
  <Legend/>
  <ul class="settings">
    for tier in Tier.all {
      <li><b>"{tier.label}: "</b>{describe(editor.rhythm.tracks.of(tier))}</li>
    }
    <li><b>"A–AV gate: "</b>"{editor.rhythm.gate.label.lower_ascii()}."</li>
    <li><b>"Extra pathway: "</b>{describe_pathway(editor.rhythm.pathway)}</li>
  </ul>
  <Explanation can_select={false}/>
}

view Code() {
  <p class="sheet-code">"Sheet " <b>{coded_trace(editor.timeline).code}</b></p>
}

fn describe(track: Track) -> Text {
  slowing = if track.slowing == 0 { "" } else { " (up to {track.slowing} ms more when tired)" }
  pacemaker = if track.has_pacemaker { "pacemaker waits {track.wait} ms" } else { "no pacemaker" }
  "delay {track.delay} ms{slowing}, recovery {track.recovery} ms, {pacemaker}."
}

fn describe_pathway(pathway: Pathway) -> Text {
  if pathway.ways == :off { return "off." }
  "{pathway.ways.label.lower_ascii()}, delay {pathway.delay} ms, recovery {pathway.recovery} ms."
}

view Strips() {
  <div
    class="strips"
    class.true-size={@is_true_size}
    style.--plot-width="{editor.length / ms_per_mm}mm"
  >
    <p class="scale">
      "An invented example for teaching, not a patient's recording. A small square is 40 ms by 0.1 mV."
    </p>
    <strip.Row>
      view label() { <strip.Caption>"Lead II"</strip.Caption> }
      <strip.Seconds length={editor.length}/>
      <Paper timeline={editor.timeline}/>
    </strip.Row>
    <strip.Row>
      view label() { <strip.TierNames/> }
      <Ladder
        timeline={editor.timeline}
        journeys={if @has_explanation { editor.journeys } else { [] }}
      />
    </strip.Row>
    if @has_explanation {
      <strip.Row>
        view label() { <strip.Caption>"Pacemakers waiting"</strip.Caption> }
        <Lanes timeline={editor.timeline}/>
      </strip.Row>
    }
  </div>
}
