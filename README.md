# Heart Rhythm Ladder Editor

A page for making up heart rhythms to teach with. Move a beat on the ladder diagram, and the page
works out whether it passes, stalls or resets a pacemaker, and redraws the trace that students see.
It's a simplified model for teaching, and not for diagnosis.

It's written in Stet and has no server. Stet's pages are experimental, and this one has been tried
only in Chromium.

    stet run --watch    # serves it at http://127.0.0.1:8080
    stet release        # writes the site to site/dist

## Using it

- **Click a track** to place an impulse, and **drag** one to move it. Dragging a pacemaker's beat
  earlier places an ectopic impulse at the new time, and dragging it later pauses the pacemaker.
- **Click a beat** to read what happens to it, and drag its handles to trim its delays and recovery
  periods. A placed impulse is trimmed alone, and a pacemaker's beat trims its whole track. Its
  account has room for ten lines, and a longer one scrolls, so that the sliders stay put.
- **Click a pause** on its pacemaker's lane, or reach it with Tab, to select it. Delete removes it,
  and the arrow keys move its end.
- **Extra pathway,** under the tracks' settings, makes pre-excitation and re-entry. On the ladder its
  crossings are dashed, its recovery is a green bar in the junction's tier, and a stall at it is a cross.
- **Play** runs the heart and the trace together. Drag on the trace to look at one moment.
- **Handout** prints an A4 worksheet with the trace and an empty ladder, or the full explanation.
  Both sheets carry a code, as in "Sheet K7M-4QX", which is on the rhythm's card in the library too.
- **Library** has fourteen examples and the rhythms that you save, which stay in this browser and are
  told apart by their titles. To share one or keep it safe, download it as a file. A saved rhythm
  that can't be read stays kept, with its warning. But if the library can't be read at all, the
  Library warns of that, and the next Save starts a new list.
- **?** lists the keys, and explains the model and the code.

## Pointing, dragging and printing

- **A click or a drag on a number takes that beat.** Close beats' numbers may overlap, and then it
  takes the one whose middle is nearest. Of two on one spot, it takes the later, which is on top.
- **Lines, handles and pauses have an unseen margin that makes them easier to hit.** A line's takes
  no click from another beat's line, a handle's none from a number, and a pause's none from another
  pause. A handle that's drawn over a number does take the clicks on itself.
- **A double click or a double tap on a track places one impulse at most.** Its second press takes
  hold of what the first placed. Two taps count as one within half a second and 20 px. A rhythm may
  still have two impulses on one spot.
- **A slider stays put while it's dragged,** however far the page is scrolled, and the table follows
  it. The panels keep their room until it's let go, and the page may settle then.
- **Where the whole strip fits, a finger's sideways drag does what the mouse's does.** Elsewhere it
  scrolls the strip. An upward or downward swipe scrolls the page. On any screen, a finger that
  starts on a number or a handle drags it, and doesn't scroll.
- **At true size a second is 25 mm on both sheets,** printed on A4 at 100%, and the worksheet is one
  page. The words then print at one size, whatever the browser's font size, though the sheet on the
  screen follows that.

## The sheet's code

- **A rhythm's worksheet, answer sheet and library card carry the same code.** It has six capitals or
  digits with a hyphen in the middle, and never 0, O, 1, I or L.
- **It's worked out from the trace as it's drawn, and its length, and from nothing else.** It isn't
  stored, so older rhythms have one too, and it's the same after a reload, from the library and from
  a file in another browser. The title, the note and "True size" don't change it.
- **Rhythms with the same trace share a code, even if their ladders or PR intervals differ,** since a
  worksheet must give nothing away. So a change that leaves the trace alone, such as moving an impulse
  that stalls unseen, changes the answers and keeps the code.
- **Different traces have different codes, except by chance.** There are 31⁶ = 887,503,681 codes, so
  two given traces share one about 1 time in 890 million. That any two share one is about 1 in 13
  million among a dozen traces, and 1 in 180,000 among a hundred. These odds take the hash, which is
  64-bit FNV-1a, to spread traces evenly.
- **A card shows the code of the rhythm as it was saved,** and not of later edits.

## How the heart works

No physician has reviewed the model or the examples.

- **A pacemaker's wait restarts at each activation of its own track,** counted from when that begins.
  So in complete block the junction escapes while the upper chambers go on beating.
- **Every first wait begins at 0 ms.** This has a limit: a backup that's barely slower than the sinus
  node may fire once at the start, as when the sinus node waits 1350 ms and the junction 1400. If the
  two are closer still, it may fire several times, or take over the whole strip, as at 1390 and
  1400. Lengthening the backup's wait prevents it.
- **Recovery begins when the impulse has crossed the track.** The track can't be activated during
  the crossing either, and can be from the very millisecond that recovery ends.
- **A pacemaker that's due while its track is recovering holds back** until recovery ends.
- **A tie for a chamber goes to the junction's impulse,** and then the pathway's. One for the junction
  or the pathway goes to the impulse from above, and then the one from below. A placed impulse comes
  after those, and the pacemaker last.
- **A pacemaker's cycle is its settled, undisturbed time between beats:** the longer of its wait and
  its track's delay + slowing + recovery, with 70 ms more in the lower chambers. The rate beside its
  slider comes from that, with a note when recovery holds it down. So do its beats' names and waves:
  flutter up to 260 ms in the upper chambers, and fast under 1000 ms below them. With slowing, the
  first beats can come sooner than the cycle, so the strip's measured rate can be a little higher.

### Pauses

- **Moving a pacemaker's beat later pauses that pacemaker,** from the beat's old time until the new
  one, and adds no impulse.
- **A paused pacemaker doesn't fire,** and activations restart its wait as usual. It fires as soon as
  it has waited in full, its track has recovered and it isn't paused, which may be at the very
  millisecond that the pause ends. Its beats keep their usual names.
- **Moving a beat that fires at a pause's end moves that end.** Moving it back to the pause's start,
  or beyond, only removes the pause. Moving any other pacemaker's beat earlier places an ectopic
  impulse.
- **Moving a pause's end always lands it on the strip,** even from beyond the strip's end.
- **Pauses keep their times when anything else changes.** One pacemaker's pauses that touch or
  overlap become one. Undo, the library and files keep them, and older rhythms open with none.
- **A pause shows on its pacemaker's lane,** where it can be selected and deleted, even when no beat
  ends it. The explanation gives its times, and the worksheet shows only the resulting trace.
- **If a postponed beat no longer fires, its pause is selected in its place,** so that the arrow keys
  go on with that pause.
- **A pause that begins past the strip's end is kept but not shown,** with a warning, as a placed
  impulse is.

### The extra pathway

- **A rhythm may have one extra pathway, which joins the chambers directly.** It's Off, as in new and
  older rhythms, or conducts both ways, down only or up only. Its delay starts at 30 ms and its
  recovery at 340, with a track's limits. Switching it off keeps both, as do Undo, the library and
  files.
- **It can't be activated while it's being crossed or recovering.** It has no pacemaker, slowing,
  placed impulses or trims, and ignores the gate.
- **An impulse that has crossed a chamber goes on to both the junction and the pathway,** except the
  one that it came from. From the pathway it goes on to the other chamber. A one-way pathway ignores
  an impulse at its wrong end, with no stall or recovery.
- **The lower chambers take 70 ms longer when they're entered from the pathway.** That QRS begins with
  a delta wave, and its T wave is inverted, as a wide QRS's is. Going up, the pathway gives an inverted
  P wave.

### Re-entry

- **An impulse re-enters when it activates a track that it has already come through.** That takes a
  whole circuit through the junction and the pathway. It goes on circling until it stalls or the
  strip ends.
- **It doesn't re-enter just because both of its branches activate the same chamber,** as they can
  with a slow junction and a quick recovery. It "Passes", and its row says that it activates that
  chamber twice.
- **Every activation restarts its track's wait, draws its waves and counts in the measurements.** PR
  runs only from an impulse's own P wave to its first QRS.
- **An impulse's trims and handles apply to its earliest crossing of each track.** Any later one
  follows the track's settings.
- **It keeps one number, color and row,** and a click on any lap selects all of it. So that a
  tachycardia stays readable, only its first AV delay is written on the ladder, and only the first
  of each kind of wave is named on the trace.
- **Its outcome is "Re-enters".** Its row gives its route once, how many times it activates each
  chamber, and what stopped it.
- **Any other impulse "Passes" if it activates both chambers, by either route.** Its row says if it
  took the pathway. If it hasn't passed, and a branch of it is still on its way as the strip ends, its
  outcome is "Strip ends", even though the other branch has stalled.

### Limits

A track is one piece of tissue, so there are no fusion beats, and no re-entry within a track. A strip
lasts 6, 8 or 10 seconds, and has up to 120 placed impulses and 120 pauses. A file's unknown fields
are ignored, so a misspelled one gets no warning. These three limits are known too.

- With an Arabic keyboard layout, Ctrl+Shift+Z doesn't redo. The Redo button does.
- Pressing a slider beside its thumb while another slider has the focus, and then dragging, takes two
  Undos.
- A title that's too long for a file's name, such as 80 Chinese characters, may download nothing.

## The rules, and what's proved

The proofs cover what the page works out. How it draws that, and which edit a click, a drag or a key
asks for, are only tested.

### The heart

These hold for every rhythm. Working out its beats always ends, and never crashes.

1. **No impulse activates tissue that is still recovering,** on any lap, and the pathway included.
   Each delay and recovery period lasts just as long as the teacher set. Only two things add to a
   delay: a tired track's slowing, and 70 ms in the lower chambers for an impulse that starts there or
   comes from the pathway.
2. **Every beat leads back to exactly one originating impulse,** which the teacher placed or a
   pacemaker that's switched on fired. With the pathway off, one impulse never activates a track twice.
   With it on, **an impulse comes back to a track only by a whole circuit** through both chambers,
   the junction and the pathway. It then circles until it stalls or the strip ends.
3. **A backup beat fires only after its full waiting time has passed without another activation**
   of its track, and never in a pause. It fires as soon as that has passed, the track has recovered
   and it isn't paused. The same goes for the sinus node.
4. **No impulse is lost.** Until the strip ends, it either activates each tissue that it reaches or
   stalls there. It stalls only at busy tissue or a shut gate, never passes a shut gate, and never
   loses a tie that it should win. The pathway ignores the gate. Nothing enters or stalls at a pathway
   that's off, or at the wrong end of a one-way one.
5. **An undisturbed pacemaker settles at its cycle.** Undisturbed means that it has no pauses, and
   nothing else activates its track. From its second beat on, no gap is longer than the cycle, and
   once one is that long they all are. Until then each beat crosses more slowly than the last, up to
   the track's limit of slowing.

### What the ladder, the trace and the lanes are drawn from

Listing the impulses, the waves and the pacemakers' waits never crashes. That isn't proved of
writing the table's rows, taking the measurements or adding the waves up into a line.

6. **Each impulse is listed once, in the order of time, with its own activations and stalls.** A
   placed one is listed where it was placed, unless that's past the strip's end. An impulse counts as
   re-entering just if it activates tissue that it has already come through.
7. **There's a wave for each thing that the chambers do, and no others.**
   - Each activation of the lower chambers gives one QRS as wide as the crossing, and one T wave that
     ends with the recovery. The QRS has a delta wave just if it came from the pathway.
   - Each activation of the upper chambers gives one wave, which is over by the time that their next
     begins. A P wave is as wide as the crossing, and is inverted just if it came from below.
   - The sinus node's waves are flutter just when its cycle is 260 ms or less. A flutter wave lasts
     for that cycle or until the upper chambers are next activated, and a fibrillation wave until
     recovery ends.
8. **A pacemaker's lane is given just the beats that it fired,** each after a full wait.

### Edits

These cover the edits made on the ladder, by the arrow keys, by an impulse's delay and recovery
sliders, and by Repeat. None crashes, given an impulse that exists and numbers up to a billion.
**Every other edit is only tested,** including the Time slider, the tracks' sliders and Delete.

9. **Placing, moving, trimming and repeating change only what was taken hold of.** A click or a drag
   lands on the nearest 10 ms within the limits. Trimming a placed impulse changes one of its own
   settings, and trimming a pacemaker's beat changes one of its track's. Placing and repeating only
   add impulses, and Repeat fills each of its times that's free, unless the rhythm gets full.
10. **Moving a pacemaker's beat later only adds a pause, for just the time between,** unless that
    would make 121 pauses. Moving one earlier from a pause's end only shortens or removes that pause,
    and moving any other earlier only places an impulse. One pacemaker's pauses never touch or overlap.

### The code on a sheet

11. **Whatever the trace, its code is six capitals or digits with a hyphen in the middle,** and none
    is 0, O, 1, I or L. Making it from the drawn line never crashes. That the sheets and the card
    share a code, and that different traces get different ones, are only tested.

### Close numbers

12. **Given a track and a time, the beat that's picked begins on that track, and none there is
    nearer.** One is picked whenever the track has any. Finding the track and the time under the
    pointer, and whether the press was on a number at all, are only tested.

## What's only tested

Page tests check these rules.

- **The trace, the seconds, the ladder, the lanes and the pointer share one time axis,** on strips of
  6, 8 and 10 seconds, in the editor and on the handout. Each mark on the ladder is compared with
  the timeline for every example, and the marks are counted for generated rhythms.
- **A slider's rate and note, and its beats' names, are those of the pace that the pacemaker settles
  at.** That's compared, for generated tracks, with a plain model that runs for a minute.
- **Each pause on the strip is on its lane and in the explanation,** and can be deleted by mouse or
  keyboard. Undo, a reload, the library and files keep it.
- **A click on any lap selects its impulse,** whose handles are on its first crossings. Undo, a
  reload, the library and files keep the pathway, and the answer sheet gives its settings.
- **The paper can be measured.** A small square is 40 ms by 0.1 mV and a large one is 200 ms, and at
  true size a small one is 1 mm. A QRS measures what the answer sheet says, which leaves out the
  width of one that the strip's end cuts off. The trace stays on the paper.
- **Without its explanation, the sheet depends only on the trace and its length.** Its words and the
  number of its marks are checked for generated rhythms, and two rhythms with the same trace are
  compared as they're laid out for print. That includes the code.
- **Both sheets and the card have one code,** for every example and a saved rhythm. A reload and a
  file keep it, moving a beat on the trace changes it, and a long title doesn't hide it. The
  examples' codes are written out in a test, since a change to how a trace is drawn would change
  codes that are already printed.
- **At 1440 by 900, each account in the two examples with a pathway is shown in full,** and no slider
  moves while an impulse's Time is dragged.
- **Each picture in the library is the trace that its rhythm opens with.**
- **A control or a drag changes only the selected impulse, or its own track.** The selected
  impulse's controls can't be used during a drag.
- **A click takes the number, line or pause that it's on, and not a close one beside it.** That's
  checked for generated groups of numbers, every number of the flutter and fibrillation examples,
  and a few close lines, pauses and handles.
- **A double click or tap places one impulse,** at three heights on each track.
- **A finger drags as the mouse does, or scrolls the strip,** on six widths of screen, and scrolls the
  page on two. The touch screen is emulated.
- **One hold of a key is one step to undo,** on the ladder or a slider, and places at most one impulse.
- **The library warns if the browser refused a change to it, or it can't be read.**
- **A damaged rhythm hides no other.** The library lists those that it can read, and says how many it
  can't. Saving and deleting keep all the others, and a damaged one keeps its text, even if another
  is saved under its title. This is checked for generated libraries.

The scripts in test/ check these in a real Chromium, and need Python 3.10 or later.

- **The library and the open rhythm outlast a browser that's killed.**
- **The trace, its ruling, the ladder's marks and the lanes' ramps and pauses can be seen,** in
  light, in dark and in print. So can the heart's waves, in light and in dark.
- **So can the pathway's crossings, recovery and stalls,** and its crossings are the only dashed ones.
- **An impulse has the color of the track where it began,** on the ladder and in the heart, **and the
  three colors can be told apart.** That isn't checked for color blindness.
- **The beep sounds at each QRS, Print asks the browser to print, and the worksheet is one A4 page,**
  at true size too.
- **At true size, the trace in a PDF is within 0.3 mm of its width, and no word is lost.** That's
  checked on both sheets, at each length with fonts of 12, 16, 20 and 24 px, and at 10 s for every
  example and a crowded rhythm.
- **No slider moves by more than 1 px while it's dragged from end to end,** in windows from 320 to
  1440 px wide, scrolled as far as they go with the slider in view.
- **A slow double click places one impulse too.**
- **The code prints dark, and doesn't depend on the browser's own sines and cosines.**

These are only tested too.

- That of two impulses placed on one spot, the first wins. All of conduction is compared, on
  generated rhythms with and without pauses and the pathway, with a plain model that looks at every
  millisecond.
- The curve of each wave, where a T wave begins and which way it points, and adding the waves up
  into a line.
- The measurements, which are compared with those of the waves on generated rhythms.
- The name of each kind of impulse, its outcome and resets in the table, the wording of the
  explanation, and the heart.
- The Time slider, deleting, the other settings, Undo, saving and files.

A rhythm's limits are checked at run time, whenever one is read from storage or a file. So one
that was edited by hand to have pauses that touch or overlap can't be read.

    stet prove --thorough && stet test --thorough --scripts

## The code

- site/src/rules has plain functions. Start at timeline.stet, whose claims are the three rules of the
  brief, and conduction.stet, which runs a rhythm. A `Tier` is one of the three tracks, and a
  `Tissue` is a tier or the pathway. laws.stet, journey_laws.stet and edit_laws.stet have the words
  in which the claims are stated.
- site/src/state has the vars, and site/src/views has the views, each beside its styles and tests.

The page uses Stet's look, data table, undo, dialogs, toasts, tabs, tooltips, shortcuts, uploads and
icons. It leaves out extra/zoomable, whose drag to pan would fight with dragging a beat, so a narrow
screen scrolls the strip instead. It also leaves out extra/panes, since the side column has one
useful width, and widgets/menus, since every choice fits a plain select.
