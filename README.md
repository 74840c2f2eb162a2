# Heart Rhythm Ladder Editor

This is a page for making up heart rhythms to teach with. You move a beat on a ladder diagram, which
has a track each for the upper chambers, the junction and the lower chambers. The page works out
whether the beat passes, stalls or resets a pacemaker, and redraws the trace that students see. It
then prints a worksheet and its answers.

It's a simplified model for teaching, and not for diagnosis. No physician has reviewed the model or
the examples.

## Start it, and make a worksheet

The page is written in Stet and has no server. Stet's pages are experimental, and this one has been
tried only in Chromium. Run this in the project's folder, and open http://127.0.0.1:8080.

    stet run --watch

This example makes an early beat that's blocked.

1. Press **Library**, and open "Normal sinus rhythm". Its beats come every 800 ms, from 800 to 5600.
2. On the ladder, drag the number 3 from 2400 ms back to 2100. To be exact, you can click it and press
   Shift+Left three times. The side panel says "Atrial ectopic at 2100 ms" and "Passes". It has reset
   the sinus node, so the next beat comes at 2900.
3. Move it on to 1900, by dragging or with Shift+Left twice. Now it "Stalls at the junction, 80 ms
   before recovery from impulse 2 ends". The trace has a P wave with no QRS, and the next beat comes
   at 2700.
4. Press **Play** to watch the heart and the trace together. Change the title to "Blocked beat", and
   rewrite the note under "Explanation", since both are printed with the answers.
5. Press **Handout**, and then **Print**. The A4 worksheet has the trace, an empty ladder and the code
   "Sheet 9Q3-4RB".
6. Press **With explanation**, and **Print** again. The answer sheet has the same code, the full
   ladder and a row for each of the 8 impulses. Its PR interval is 160 ms, and its R–R interval is
   800–1100 ms.
7. Press **Save**. The rhythm's card in the library shows 9Q3-4RB too.

The **?** button lists the keys, and explains the model and the code. To publish the page,
`stet release` writes it to site/dist.

## What's proved, and what's only tested

Three rules are proved for every rhythm.

- No impulse activates tissue that is still recovering.
- Every beat leads back to exactly one originating impulse.
- A backup beat fires only after its full waiting time has passed without another activation.

It's also proved that no impulse is lost, that each beat of the chambers has its waves, and that
placing, moving, trimming and repeating change only what was taken hold of.

The proofs cover what the page works out. How it draws and prints that is only tested. So are the
measurements, the explanation's words, which edit a click or a key asks for, Undo, saving and files.

The rest of this file gives the rules by subject. **The numbered ones are proved, and the others are
only tested.** Each subject ends by saying how far its tests go. This runs all the proofs and tests,
and needs Chromium and Python 3.10 or later.

    stet prove --thorough && stet test --thorough --scripts

## The heart

Working out a rhythm's beats is proved to end, and never to crash.

1. **No impulse activates tissue that is still being crossed or recovering,** on any lap, and the
   pathway included. Each delay and recovery period lasts just as long as the teacher set. Only two
   things add to a delay: a tired track's slowing, and 70 ms in the lower chambers for an impulse that
   starts there or comes from the pathway.
2. **Every beat leads back to exactly one originating impulse,** which the teacher placed or a
   pacemaker that's switched on fired. With the pathway off, one impulse never activates a track twice.
   With it on, an impulse comes back to a track only by a whole circuit through both chambers, the
   junction and the pathway. It then circles until it stalls or the strip ends.
3. **A backup beat fires only after its full waiting time has passed without another activation**
   of its track, and never in a pause. It fires as soon as that has passed, the track has recovered
   and it isn't paused. The same goes for the sinus node.
4. **No impulse is lost.** Until the strip ends, it either activates each tissue that it reaches or
   stalls there. It stalls only at busy tissue or a shut gate, never passes a shut gate, and never
   loses a tie that it should win. The pathway ignores the gate. Nothing enters or stalls at a pathway
   that's off, or at the wrong end of a one-way one.
5. **An undisturbed pacemaker settles at its cycle.** That's the longer of its wait and its track's
   delay + slowing + recovery, with 70 ms more in the lower chambers. Undisturbed means that it has no
   pauses, and nothing else activates its track. From its second beat on, no gap is longer than the
   cycle, and once one is that long they all are. Until then each beat crosses more slowly than the
   last, up to the track's limit of slowing, so a strip's measured rate can be a little higher.

These say what the words in those rules mean.

- **A wait begins at 0 ms, and restarts as each activation of its own track begins,** even in a pause
  or on a later lap. So in complete block the junction escapes while the upper chambers go on beating.
- **Recovery begins when the impulse has crossed the track.** The track can be activated from the very
  millisecond that recovery ends, and a pacemaker can fire at the very millisecond that a pause ends.
- **A tie for a chamber goes to the junction's impulse,** and then the pathway's. One for the junction
  or the pathway goes to the impulse from above, and then the one from below. A placed impulse comes
  after those, and the pacemaker last. Of two that are placed on one spot, the first wins.
- **A pacemaker's cycle gives the rate beside its slider,** with a note when recovery holds it down.
  It gives its beats' names too, whatever its pauses: flutter up to 260 ms in the upper chambers, and
  fast under 1000 ms below them.

### The extra pathway and re-entry

- **A rhythm may have one extra pathway, which joins the chambers directly.** It's set under the
  tracks' settings, and is Off, as in new and older rhythms, or conducts both ways, down only or up
  only. Its delay starts at 30 ms and its recovery at 340, with a track's limits, and switching it off
  keeps both. It has no pacemaker, slowing, placed impulses or trims.
- **An impulse that has crossed a chamber goes on to both the junction and the pathway,** except the
  one that it came from. From the pathway it goes on to the other chamber.
- **An impulse that re-enters keeps one number, color and row.** Its outcome is "Re-enters", and its
  row gives its route once, how many times it activates each chamber, and what stopped it.
- **Any other impulse "Passes" if it activates both chambers, by either route.** Its row says if it
  took the pathway. Both of its branches may activate the same chamber, as with a slow junction and a
  quick recovery. That isn't re-entry, and its row says that it activates that chamber twice. If it
  hasn't passed, and a branch is still on its way as the strip ends, its outcome is "Strip ends", even
  though the other branch has stalled.

**Tests.** All of conduction is compared with a plain model that looks at every millisecond, on
generated rhythms with and without pauses and the pathway. For generated tracks, a slider's rate and
note and its beats' names are compared with a plain model that runs for a minute.

## The ladder, the trace and the explanation

Listing the impulses, the waves and the pacemakers' waits is proved never to crash. That isn't proved
of writing the table's rows, taking the measurements or adding the waves up into a line.

6. **Each impulse is listed once, in the order of time, with its own activations and stalls.** A
   placed one is listed where it was placed, unless that's past the strip's end. An impulse counts as
   re-entering just if it activates tissue that it has already come through.
7. **There's a wave for each thing that the chambers do, and no others.**
   - Each activation of the lower chambers gives one QRS as wide as the crossing, and one T wave that
     ends with the recovery. The QRS has a delta wave just if it came from the pathway.
   - Each activation of the upper chambers gives one wave, which is over by the time that their next
     begins. A P wave is as wide as the crossing, and is inverted just if it came from below, by the
     junction or the pathway.
   - The sinus node's waves are flutter just when its cycle is 260 ms or less. A flutter wave lasts
     for that cycle or until the upper chambers are next activated, and a fibrillation wave until
     recovery ends.
8. **A pacemaker's lane is given just the beats that it fired,** each after a full wait.

- **The trace, the seconds, the ladder, the lanes and the pointer share one time axis,** in the editor
  and on the handout.
- **The paper can be measured.** A small square is 40 ms by 0.1 mV and a large one is 200 ms. The
  trace stays on the paper, and a QRS measures what the answer sheet says, which leaves out the width
  of one that the strip's end cuts off. The T wave is inverted after a wide QRS or a delta wave.
- **Every lap counts in the measurements,** but PR runs only from an impulse's own P wave to its first
  QRS. So that a tachycardia stays readable, only an impulse's first AV delay is written on the
  ladder, and only the first of each kind of its waves is named on the trace.
- **An impulse has the color of the track where it began,** on the ladder and in the heart. The
  pathway's crossings are the only dashed ones, its recovery is a green bar in the junction's tier,
  and a stall at it is a cross.
- **A pause shows on its pacemaker's lane,** even when no beat ends it, and the explanation gives its
  times. A pause or a placed impulse that begins past the strip's end is kept but not shown, with a
  warning.
- **Play runs the heart and the trace together,** and can beep at each QRS. A drag on the trace shows
  one moment.

**Tests.** The time axis is checked on strips of 6, 8 and 10 seconds. Each mark on the ladder is
compared with the timeline for every example. For generated rhythms the marks are counted, and the
measurements are compared with those of the waves. Each wave's curve, where a T wave begins, the sum
of the waves, the table's names, outcomes, resets and wording, and the heart are only tested too. In a
real Chromium, the trace, its ruling, the marks, the ramps and the pauses can be seen in light, in
dark and in print, and the heart's waves in light and in dark. The beep is on time, and the three colors
can be told apart, though that isn't checked for color blindness.

## Editing

Click a track to place an impulse, and drag a beat to move it. Click a beat to read its account, and
drag its handles to trim its delays and recovery periods.

The proofs cover the edits made on the ladder, by the arrow keys, by an impulse's delay and recovery
sliders, and by Repeat. None crashes, given an impulse that exists and numbers up to a billion. Every
other edit is only tested, including the Time slider, the tracks' settings and Delete.

9. **Placing, moving, trimming and repeating change only what was taken hold of.** A click or a drag
   lands on the nearest 10 ms within the limits. Trimming a placed impulse changes one of its own
   settings, and trimming a pacemaker's beat changes one of its track's. Placing and repeating only
   add impulses, and Repeat fills each of its times that's free, unless the rhythm gets full.
10. **Moving a pacemaker's beat later only pauses that pacemaker, for just the time between,** unless
    that would make 121 pauses. Moving one earlier from a pause's end only shortens that pause, or
    removes it on reaching its start. Moving any other earlier only places an impulse, an ectopic one.
    One pacemaker's pauses never touch or overlap, since any that would are joined into one.
11. **Given a track and a time, the beat that's picked begins on that track, and none there is
    nearer.** One is picked whenever the track has any. Finding the track and the time under the
    pointer, and whether the press was on a number at all, are only tested.

- **A click or a drag on a number takes that beat.** Where numbers overlap, it takes the one whose
  middle is nearest, and of two on one spot the later, which is on top.
- **A click on any lap selects the whole impulse.** Its trims and handles apply to its earliest
  crossing of each track, and any later one follows the track's settings.
- **Lines, handles and pauses have an unseen margin that makes them easier to hit.** A line's takes
  no click from another beat's line, a handle's none from a number, and a pause's none from another
  pause. The part of a handle that's drawn takes its own clicks, even over a number.
- **A double click or a double tap on a track places one impulse at most.** Its second press takes
  hold of what the first placed. Two taps count as one within half a second and 20 px.
- **Where the whole strip fits, a finger's sideways drag does what the mouse's does.** Elsewhere it
  scrolls the strip. An upward or downward swipe scrolls the page. On any screen, a finger that
  starts on a number or a handle drags it, and doesn't scroll.
- **A click or Tab selects a pause on its lane.** Delete removes it, and the arrow keys move its end,
  which always lands on the strip, even from beyond it. If a postponed beat no longer fires, its pause
  is selected in its place, so that the arrow keys go on with that. Pauses keep their times when
  anything else changes.
- **A control or a drag changes only the selected impulse, or its own track.** The selected
  impulse's controls can't be used during a drag.
- **A slider stays put while it's dragged,** however far the page is scrolled, and the table follows
  it. The panels keep their room until it's let go, and the page may settle then. A beat's account has
  room for ten lines, and a longer one scrolls.
- **One hold of a key is one step to undo,** on the ladder or a slider, and places at most one
  impulse. Undo goes back up to 200 steps.

**Tests.** Clicks are tried on generated groups of numbers, every number of the flutter and
fibrillation examples, and a few close lines, pauses and handles. Double clicks and taps are tried at
three heights on each track, and slow ones in a real Chromium. On an emulated touch screen, a finger
drags or scrolls the strip at six widths, and scrolls the page at two. No slider moves by more than
1 px as it's dragged from end to end, in windows from 320 to 1440 px wide, scrolled as far as they go
with the slider in view. At 1440 by 900, each account in the two examples with a pathway is shown in
full.

## The sheets and their code

12. **Whatever the trace, its code is six capitals or digits with a hyphen in the middle,** and none
    is 0, O, 1, I or L. Making it from the drawn line never crashes.

- **The worksheet is one A4 page, and depends only on the trace and its length.** The pauses and the
  settings, including the pathway's, are on the answer sheet alone.
- **At true size a second is 25 mm on both sheets,** printed on A4 at 100%, so a small square is 1 mm.
  The words then print at one size, whatever the browser's font size.
- **A rhythm's worksheet, answer sheet and library card carry the same code.** A card's is that of the
  rhythm as it was saved, and not of later edits.
- **The code is worked out from the trace as it's drawn, and its length, and from nothing else.** It
  isn't stored, so older rhythms have one too, and it's the same after a reload, from the library and
  from a file in another browser. The title, the note and "True size" don't change it.
- **Rhythms with the same trace share a code, even if their ladders or PR intervals differ,** since a
  worksheet must give nothing away. So a change that leaves the trace alone, such as moving an impulse
  that stalls unseen, changes the answers and keeps the code.
- **Different traces have different codes, except by chance.** There are 31⁶ = 887,503,681 codes, so
  two given traces share one about 1 time in 890 million. That any two share one is about 1 in 13
  million among a dozen traces, and 1 in 180,000 among a hundred. These odds take the hash, which is
  64-bit FNV-1a, to spread traces evenly.

**Tests.** The worksheet's words and the number of its marks are checked for generated rhythms, and
two rhythms with the same trace are compared as they're laid out for print. The sheets' and the card's
codes are compared for every example and a saved rhythm, and a long title doesn't hide one. The
examples' codes are written out in a test, since they may be printed already. In a real Chromium,
Print asks the browser to print, and the code prints dark and doesn't depend on the browser's own
sines and cosines. At true size, the trace in a PDF is within 0.3 mm of its width, and no word is
lost. That's checked on both sheets, at each length with fonts of 12, 16, 20 and 24 px, and at 10 s
for every example and a crowded rhythm.

## The library and files

- **The library has fourteen examples and the rhythms that you save,** which stay in this browser and
  are told apart by their titles. Each card's picture is the trace that it opens with. To share a
  rhythm or keep it safe, download it as a file.
- **Undo, a reload, the library and files keep the whole rhythm,** with its pauses and its pathway.
  Older rhythms open with no pauses. The library and the open rhythm outlast a browser that's killed.
- **A damaged rhythm hides no other.** The library lists those that it can read, and says how many it
  can't. Saving and deleting keep all the others, and a damaged one keeps its text, even if another
  is saved under its title.
- **The library warns if the browser refused a change to it, or if it can't be read at all.** If it
  can't, the next Save starts a new list.
- **A rhythm's limits are checked whenever one is read from storage or a file.** So one that was edited
  by hand to have pauses that touch or overlap can't be read.

**Tests.** Saving and deleting are checked on generated libraries with damaged entries, and a real
Chromium is killed and started again.

## Known limits

- A track is one piece of tissue, so there are no fusion beats, and no re-entry within a track.
- A strip lasts 6, 8 or 10 seconds, and has up to 120 placed impulses and 120 pauses.
- Since every first wait begins at 0 ms, a backup that's barely slower than the sinus node may fire
  once at the start, as when the sinus node waits 1350 ms and the junction 1400. If the two are closer
  still, it may fire several times, or take over the whole strip, as at 1390 and 1400. Lengthening the
  backup's wait prevents it.
- A file may have up to 1,000,000 bytes. Its unknown fields are ignored, so a misspelled one gets no
  warning.
- With an Arabic keyboard layout, Ctrl+Shift+Z doesn't redo. The Redo button does.
- Pressing a slider beside its thumb while another slider has the focus, and then dragging, takes two
  Undos.
- A title that's too long for a file's name, such as 80 Chinese characters, may download nothing.

## The source

- site/src/rules has plain functions. Start at timeline.stet, whose claims are the three rules of the
  brief, and conduction.stet, which runs a rhythm. A `Tier` is one of the three tracks, and a
  `Tissue` is a tier or the pathway. laws.stet, journey_laws.stet and edit_laws.stet have the words
  in which the claims are stated. A change to outline.stet changes codes that are already printed.
- site/src/state has what the page remembers. editor.stet joins the stored draft, the drag and the
  selection, each of which has a file of its own.
- site/src/views has the views, each beside its styles and tests. gestures.stet has what a pointer
  does on the ladder, and steady.stet what keeps a slider still.
- site/src/helpers has the steps that page tests share, and test/ has the scripts that use a real
  Chromium.

The page uses Stet's look, data table, undo, dialogs, toasts, tabs, tooltips, shortcuts, uploads and
icons. It leaves out extra/zoomable, whose drag to pan would fight with dragging a beat, so a narrow
screen scrolls the strip instead. It also leaves out extra/panes, since the side column has one
useful width, and widgets/menus, since every choice fits a plain select.
