# Heart Rhythm Ladder Editor

A page for making up heart rhythms to teach with. Move a beat on the ladder diagram, and the page
works out whether it passes, stalls or resets a pacemaker, and redraws the trace that students see.
It's a simplified model for teaching, and not for diagnosis.

It's written in Stet and has no server. Stet's pages are experimental, and this one has been tried
only in Chromium.

    stet run --watch    # serves it at http://127.0.0.1:8080
    stet release        # writes the site to site/dist

## Using it

- **Click a track** to place an impulse, and **drag** one to move it. A pacemaker can't be told when
  to fire, so dragging one of its beats places an ectopic impulse at the new time.
- **Click a beat** to read what happens to it, and drag its handles to trim its delays and recovery
  periods. A placed impulse is trimmed alone, and a pacemaker's beat trims its whole track.
- **Play** runs the heart and the trace together. Drag on the trace to look at one moment.
- **Handout** prints an A4 worksheet with the trace and an empty ladder, or the full explanation.
- **Library** has twelve examples and the rhythms that you save, which stay in this browser. To
  share one or keep it safe, download it as a file.
- **?** lists the keys, and explains the model.

## Open questions

The brief leaves these open, and this is what the page does for now. No physician has reviewed the
model or the examples.

- **Which activation restarts a backup's wait?** One of its own track, counted from when that
  begins. So in complete block the junction escapes while the upper chambers go on beating. The
  first wait begins at the start of the strip.
- **When does recovery begin?** When the impulse has crossed the track. The track can't be activated
  during the crossing either, and can be from the very millisecond that recovery ends.
- **What if a pacemaker is due while its track is recovering?** It holds back until recovery ends.
- **Who wins a tie?** An impulse from above, then one from below, then a placed one, and last the
  pacemaker.

A track is one piece of tissue, so there are no fusion beats, re-entry or accessory pathways. A strip
lasts 6, 8 or 10 seconds, and has up to 120 placed impulses.

## The rules, and what's proved

These are proved for every rhythm, about the timeline that the page draws from.

1. **No impulse activates tissue that is still recovering.** Each recovery period lasts just as long
   as the teacher set, for the track or for that impulse.
2. **Every beat leads back to exactly one originating impulse,** which was placed there or fired by
   a pacemaker that's switched on. One impulse never activates a track twice. Each activation is
   listed under exactly one impulse, and the trace is made from one QRS for each activation of the
   lower chambers and one atrial wave for each of the upper ones, with no others.
3. **A backup beat fires only after its full waiting time has passed without another activation**
   of its track. The same goes for the sinus node.
4. **No impulse is lost.** Until the strip ends, each one that's placed or handed on either
   activates its track or stalls. It stalls only at busy tissue or a shut gate, and never passes a
   shut gate.

The rest is only tested.

- The length of each delay, who wins a tie, and that a pacemaker fires as soon as it may. These are
  compared, on generated rhythms, with a plain model that looks at every millisecond.
- That working out a timeline always ends, without a panic.
- Turning the timeline into the lines and curves on the screen, the T waves, the heart, the
  measurements and the wording of the explanation. Page tests read these back.
- Editing, Undo, saving, files and the handout.

The beep and the browser's print dialog have no tests.

    stet prove --thorough && stet test --thorough --scripts

## The code

- site/src/rules has plain functions. Start at timeline.stet, whose claims are the three rules of the
  brief, and conduction.stet, which runs a rhythm.
- site/src/state has the vars, and site/src/views has the views, each beside its styles and tests.

The page uses Stet's look, data table, undo, dialogs, toasts, tabs, tooltips, shortcuts, uploads and
icons. It leaves out extra/zoomable, whose drag to pan would fight with dragging a beat, so a narrow
screen scrolls the strip instead. It also leaves out extra/panes, since the side column has one
useful width, and widgets/menus, since every choice fits a plain select.
