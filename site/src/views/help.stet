// How the simplified heart works, and the keys.
import widgets/dialog
import widgets/shortcuts
import ../rules/timeline { full_rest, muscle_delay }
import ../state/commands { editor_commands, ladder_commands }

pub view Help() {
  <dialog.Dialog class="help" aria-label="Help" on.close={commands.close_help()}>
    <div class="columns">
      <div>
        <h2 tabindex="-1" autofocus>"How this heart works"</h2>
        <Model/>
      </div>
      <div>
        <h2>"Keys"</h2>
        <shortcuts.Sheet commands={editor_commands}/>
        <h3>"On the ladder"</h3>
        <shortcuts.Sheet commands={ladder_commands}/>
        <h3>"The sheet's code"</h3>
        <p>
          "A code such as K7M-4QX pairs a worksheet with its answer sheet, and with its rhythm's card in the library. It changes whenever the trace or its length does, so check that the two sheets match before you mark. Rhythms with the same trace share a code, even if their ladders differ."
        </p>
      </div>
    </div>
    <footer><button on.click={commands.close_help()}>"Close"</button></footer>
  </dialog.Dialog>
}

view Model() {
  <p>
    <b>"Conduction. "</b>
    "An impulse crosses a track in its conduction delay, and goes on to the next. One that starts in the lower chambers takes {muscle_delay} ms longer there, so its QRS is wider."
  </p>
  <p>
    <b>"Recovery. "</b>
    "A track can't be activated while it's being crossed, or for its recovery period afterward. An impulse that arrives then stalls."
  </p>
  <p>
    <b>"Slowing. "</b>
    "A track that has only just recovered adds all of its slowing to the delay. That fades to nothing over {full_rest} ms of rest."
  </p>
  <p>
    <b>"Pacemakers. "</b>
    "Each track's pacemaker waits from the start of the strip, and starts over whenever its track is activated. It fires once it has waited in full and its track has recovered. So a long recovery holds its rate down, and its beats are named by the rate that they settle at."
  </p>
  <p>
    <b>"Pauses. "</b>
    "Move a pacemaker's beat later, and that pacemaker can't fire from the old time until the new one. Activations still restart its wait, so a backup beat may take the postponed one's place."
  </p>
  <p>
    <b>"The gate "</b>
    "lies between the upper chambers and the junction. Make it one-way for a compensatory pause, or shut it for complete heart block."
  </p>
  <p>
    <b>"The extra pathway "</b>
    "joins the upper and lower chambers directly, and ignores the gate. An impulse that has crossed a chamber goes on to both the junction and the pathway, except the one that it came from. A one-way pathway ignores impulses at its wrong end. The lower chambers take {muscle_delay} ms longer when they're entered from it, and that QRS begins with a delta wave."
  </p>
  <p>
    <b>"Re-entry. "</b>
    "An impulse that goes down one route and up the other can activate a track again, and circles until it stalls. It keeps one number and one row, and its trims apply only to its first crossing of each track."
  </p>
  <p class="muted">
    "This is a model for teaching, and not for diagnosis. It has no fusion beats, and no re-entry within one track."
  </p>
}
