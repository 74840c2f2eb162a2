# Reviews

## 2027-01-09, of e7302c0

All of this was tried on the built page, in Chromium at 1440 by 900.

- About 2,900 generated rhythms were opened as files, with ties, trims, pauses, each gate and each
  pathway. Every row's time, outcome, PR and stalls agreed with a separate model, which steps through
  each millisecond by README.md's rules.
- About 2,400 random clicks, drags, keys and changes of length, some keys in mid-drag, gave no panic.
  Undo always led back to the start, and Redo to the end.
- Also tried: two tabs, full storage, replacing a saved rhythm, keys behind a dialog, Arabic and blank
  titles, files that were empty or cut short, and a strip of 219 impulses. That one opens in half a
  second, and its worksheet is one page.

No wrong beat, measurement or code was found. There's one bug, and it's small.

### Bug: a slider jumps from under the pointer once the page is scrolled down

- **Input:** Open "Re-entry tachycardia (AVRT)" and select impulse 4. Scroll down 600 px, so that the
  Time slider and the table are both in view, and drag Time from 3750 to 3850.
- **Right answer:** The slider stays where it is. The ticket says "The sliders must still stay put
  while one is being dragged", and README.md that "no slider moves while an impulse's Time is dragged".
- **What it did:** With the button still down, the slider dropped 76 px at 3830, and 123 px in all by
  3850. The pointer was then over the account. The drag went on working.
- **The tracks' sliders do it too.** In "Normal sinus rhythm", scroll to the bottom and drag the upper
  chambers' "Pacemaker waits" from 800 to 1250. It drops 126 px, in three jumps. Nothing moved with the
  page at its top, as in the ticket's case 7.

### For the owner to decide

1. **One code can pair a worksheet with answers that disagree.** This is README.md's open question, and
   it reaches the measurements that students are marked on. Take "Normal sinus rhythm", shut the gate,
   and place junctional impulses at 880 and every 800 ms after. The code is 74Y-576 both before and
   after. One answer sheet gives a PR of 160 ms and passes every sinus beat, and the other gives no PR
   and stalls them all.
2. **An arrow key can cut seconds from a pause that runs past the strip's end.** In "Normal sinus
   rhythm" at 10 s, drag the beat at 4000 to 9000. Set the length to 6 s and select the pause. Right does
   nothing, and Left moves its end from 9000 to 5990, where the help says 10 ms. The proved rule allows
   that, since a move lands on the strip. Undo is the only quick way back.
3. **A library that's damaged as a whole is replaced by the next Save, without a question.** With the
   last 20 characters of its stored text cut off, none of five rhythms was listed. The Library warned of
   that, and the editor didn't. After one Save, the list had only the new rhythm and no warning. The old
   text is still in the browser's storage, but the page has no way to get at it. README.md says that a
   rhythm that can't be read "always stays kept, with its warning". The damage was done by hand, and no
   way was found for the page to cause it.
4. **The limit on first waits can take over a whole strip.** In "Normal sinus rhythm", set the sinus
   node's wait to 1390. It's still faster than the junction's 1400, yet all four sinus beats stall, and
   every QRS is a junctional backup. README.md names this limit, and the help doesn't warn of it.

## 2027-01-09, of de0e960

This looks where the review above didn't, on the built page in Chromium. No wrong beat and no lost
work was found. There are four bugs, in picking a beat, printing, touch and a shortcut.

These were tried and were right: the heart and its readout against the ladder at 2,250 moments of the
fourteen examples; real-time playback of 115 laps and of 219 impulses; an answer sheet of four pages;
a library of 200; a library in the older storage with a damaged entry; files with a BOM or CRLF;
downloads with slashes, Arabic and emoji in the title; Arabic digits in Repeat; and Undo from fields
and selects.

### Bug 1: a click on a beat's number takes hold of the next beat

- **Input:** At 1440 by 900, open "Atrial fibrillation" and set the length to 10 s. Click the middle
  of the number 2 on the ladder, and press Delete.
- **Right answer:** Impulse 2, at 290 ms, is selected and deleted. README.md says to click a beat to
  read about it and drag one to move it, and that number is in plain view.
- **What it did:** It selected impulse 3, at 440 ms, and deleted that. A drag from the same spot moved
  impulse 3 too. Of the strip's 36 beats, 22 select the next one when clicked in the middle.
- **Smaller windows are worse.** At 1366 by 768, the middles of 13 of the 34 beats belong to a neighbor
  at 8 s. At 1280 by 800, so do 48 of the 49 in "Atrial flutter, 4 to 1" at 10 s. No example does it
  at its own length in those windows.

### Bug 2: "True size" doesn't always print at 25 mm a second

- **Input:** Open "Normal sinus rhythm", set the length to 10 s, tick "True size, 25 mm a second", and
  print each sheet to an A4 PDF at 100%. Do it again with the browser's font size at 20 px (Large),
  and at 24 px (Very large).
- **Right answer:** The trace is 250 mm wide each time. README.md says that at true size a small
  square is 1 mm, so a student may measure it with a ruler.
- **What it did:** It printed these widths, as measured in the PDFs, with no warning.

  | Font size | Worksheet | Answer sheet |
  |-|-|-|
  | 16 px, the default | 250.0 mm | **247.6 mm** |
  | 20 px | **233.7 mm** | **247.0 mm** |
  | 24 px | **194.8 mm** | **246.5 mm** |

  By ruler, the worksheet's 75/min then reads as 80 or 96/min. The answer sheet is 1% small even with
  the default font, so it doesn't line up with its worksheet. Counting squares still gives the right
  answer.

### Bug 3: a finger can't drag on the trace

- **Input:** On a touch screen of 1024 by 768, where the whole strip fits, open "Normal sinus rhythm".
  Drag a finger along the trace from 350 ms to 1740 ms. The touch screen was emulated.
- **Right answer:** The playhead and the heart follow it to 1740 ms. README.md says "Drag on the trace
  to look at one moment", and there's nothing to scroll sideways at this width.
- **What it did:** The playhead stopped at 464 ms. Dragging a beat by its line also does nothing but
  select it. Taps work, and so does dragging a beat by its number.

### Bug 4: Redo's shortcut does nothing with an Arabic keyboard layout

- **Input:** Place an impulse. With the standard Arabic layout, press Ctrl+Z and then Ctrl+Shift+Z.
  The keys were sent as that layout types them, "ئ" and then "~", and not from a real keyboard.
- **Right answer:** The impulse goes and comes back. The help lists both shortcuts, the page is for
  teachers in Egypt, and its other letter shortcuts are made to work with that layout.
- **What it did:** Undo worked, and Redo did nothing. The Redo shortcut works with a Latin layout.

### For the owner to decide

1. **A double click on the lower chambers' track places two impulses on one spot.** In "Normal sinus
   rhythm", double-click the middle of that track at 2200 ms. One diamond covers the other, the table
   gains a second "Ventricular ectopic" that stalls, and Delete leaves the beat on the trace. On the
   upper chambers' track, a double click placed one.
2. **Close beats hide each other's numbers.** In "Atrial fibrillation" at 10 s, the next diamond covers
   much of the last digit of 12, 14, 16 and 19, though the table names impulses by those numbers.
3. **A misspelled field in a file is dropped without a warning.** A file edited by hand to say
   "impulse" for "impulses" opens as a rhythm with no placed impulses.
