// The editor's screen.
import ../state/editor
import ./clocks { Clocks }
import ./explanation { Explanation, Measurements }
import ./inspector { Inspector }
import ./ladder_editor { LadderEditor }
import ./player { Player, Playhead, ScrubbablePaper }
import ./strip
import ./tracks { GateChoice, LengthChoice, Tracks }

pub view Workbench() {
  <div class="workbench">
    <section class="panel timeline" aria-label="Timeline">
      <header>
        <input
          class="title"
          aria-label="Title"
          placeholder="Untitled rhythm"
          dir="auto"
          maxlength="100"
          value={editor.rhythm.title}
          on.input={editor.change(it => it.title = copy value, run: "title")}
          on.blur={editor.end_run()}
        />
        <GateChoice/>
        <LengthChoice/>
      </header>
      <div class="scroller">
        <div class="strips">
          <strip.Row>
            view label() { <strip.Caption>"What students see"</strip.Caption> }
            <strip.Seconds length={editor.length}/>
            <ScrubbablePaper/>
          </strip.Row>
          <strip.Row>
            view label() { <strip.TierNames/> }
            <LadderEditor/>
          </strip.Row>
          <strip.Row>
            view label() { <strip.Caption>"Pacemakers waiting"</strip.Caption> }
            <Clocks timeline={editor.timeline}/>
          </strip.Row>
          <Playhead/>
        </div>
      </div>
    </section>
    <aside>
      <Player/>
      <Inspector/>
    </aside>
    <Tracks/>
    <section class="panel account" aria-label="Explanation">
      <header><h2>"Explanation"</h2><Measurements/></header>
      <textarea
        aria-label="Teacher's note"
        placeholder="Add a note of your own. It's printed with the explanation."
        dir="auto"
        maxlength="1000"
        value={editor.rhythm.note}
        on.input={editor.change(it => it.note = copy value, run: "note")}
        on.blur={editor.end_run()}
      ></textarea>
      <Explanation can_select={true}/>
    </section>
  </div>
}
