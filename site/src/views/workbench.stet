// The editor's screen.
import page
import ../state/editor
import ../state/playback
import ./explanation { Explanation, Measurements }
import ./inspector { Inspector }
import ./ladder_editor { LadderEditor }
import ./lanes { LanesEditor }
import ./player { Player, Playhead, ScrubbablePaper }
import ./steady
import ./strip
import ./tracks { GateChoice, LengthChoice, Tracks }

pub view Workbench() {
  live hidden_count = editor.rhythm.impulses.count(it => it.at >= editor.length)
  live hidden_pauses = editor.rhythm.pauses.count(it => it.from >= editor.length)

  task follow_playhead {
    run while playback.is_playing

    loop {
      _ = await Window.next_frame()
      reveal_playhead()
    }
  }

  <steady.Frame class="workbench">
    <section class="panel timeline" aria-label="Timeline">
      <header>
        <input
          class="title"
          aria-label="Title"
          placeholder="Untitled rhythm"
          dir="auto"
          maxlength="100"
          value={editor.rhythm.title}
          on.input={editor.change(it => it.title = copy value, run: "title")}
          on.blur={editor.end_run()}
        />
        <GateChoice/>
        <LengthChoice/>
      </header>
      <div id="scroller" class="scroller">
        <div class="strips">
          <strip.Row>
            view label() { <strip.Caption>"What students see"</strip.Caption> }
            <strip.Seconds length={editor.length}/>
            <ScrubbablePaper/>
          </strip.Row>
          <strip.Row>
            view label() { <strip.TierNames/> }
            <LadderEditor/>
          </strip.Row>
          <strip.Row>
            view label() { <strip.Caption>"Pacemakers waiting"</strip.Caption> }
            <LanesEditor/>
          </strip.Row>
          <Playhead/>
        </div>
      </div>
      if editor.is_unreadable {
        <p class="alert warning" role="status">
          "The rhythm that was open here can't be read. It may be from another version of this page. A change to this one replaces it."
        </p>
      }
      if @hidden_count > 0 {
        <p class="alert warning" role="status">
          "Past the end of the strip: {@hidden_count.with_noun("placed impulse", "placed impulses")}. Lengthen it to see what you placed."
        </p>
      }
      if @hidden_pauses > 0 {
        <p class="alert warning" role="status">
          "Past the end of the strip: {@hidden_pauses.with_noun("pause", "pauses")}. Lengthen it to see every pause."
        </p>
      }
    </section>
    <aside>
      <Player/>
      <Inspector/>
    </aside>
    <Tracks/>
    <section class="panel explanation-panel" aria-label="Explanation">
      <header><h2>"Explanation"</h2><Measurements/></header>
      <textarea
        aria-label="Teacher's note"
        placeholder="Add a note of your own. It's printed with the explanation."
        dir="auto"
        maxlength="1000"
        value={editor.rhythm.note}
        on.input={editor.change(it => it.note = copy value, run: "note")}
        on.blur={editor.end_run()}
      ></textarea>
      <Explanation can_select={true}/>
    </section>
  </steady.Frame>
}

// On a narrow screen the strip scrolls sideways, and is turned like a page as the playhead leaves.
fn reveal_playhead() {
  frame = page.rect("#scroller") else return
  strips = page.rect("#scroller .strips") else return
  playhead = page.rect(".playhead") else return
  if frame.x <= playhead.x <= frame.x + frame.width { return }
  Window.scroll("scroller", (playhead.x - strips.x - 60.0).to_int_clamped(low: 0), 0)
}
