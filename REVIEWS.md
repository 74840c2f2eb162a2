# Reviews

## 2027-01-09, of e7302c0

All of this was tried on the built page, in Chromium at 1440 by 900.

- About 2,900 generated rhythms were opened as files, with ties, trims, pauses, each gate and each
  pathway. Every row's time, outcome, PR and stalls agreed with a separate model, which steps through
  each millisecond by README.md's rules.
- About 2,400 random clicks, drags, keys and changes of length, some keys in mid-drag, gave no panic.
  Undo always led back to the start, and Redo to the end.
- Also tried: two tabs, full storage, replacing a saved rhythm, keys behind a dialog, Arabic and blank
  titles, files that were empty or cut short, and a strip of 219 impulses. That one opens in half a
  second, and its worksheet is one page.

No wrong beat, measurement or code was found. There's one bug, and it's small.

### Bug: a slider jumps from under the pointer once the page is scrolled down

- **Input:** Open "Re-entry tachycardia (AVRT)" and select impulse 4. Scroll down 600 px, so that the
  Time slider and the table are both in view, and drag Time from 3750 to 3850.
- **Right answer:** The slider stays where it is. The ticket says "The sliders must still stay put
  while one is being dragged", and README.md that "no slider moves while an impulse's Time is dragged".
- **What it did:** With the button still down, the slider dropped 76 px at 3830, and 123 px in all by
  3850. The pointer was then over the account. The drag went on working.
- **The tracks' sliders do it too.** In "Normal sinus rhythm", scroll to the bottom and drag the upper
  chambers' "Pacemaker waits" from 800 to 1250. It drops 126 px, in three jumps. Nothing moved with the
  page at its top, as in the ticket's case 7.

### For the owner to decide

1. **One code can pair a worksheet with answers that disagree.** This is README.md's open question, and
   it reaches the measurements that students are marked on. Take "Normal sinus rhythm", shut the gate,
   and place junctional impulses at 880 and every 800 ms after. The code is 74Y-576 both before and
   after. One answer sheet gives a PR of 160 ms and passes every sinus beat, and the other gives no PR
   and stalls them all.
2. **An arrow key can cut seconds from a pause that runs past the strip's end.** In "Normal sinus
   rhythm" at 10 s, drag the beat at 4000 to 9000. Set the length to 6 s and select the pause. Right does
   nothing, and Left moves its end from 9000 to 5990, where the help says 10 ms. The proved rule allows
   that, since a move lands on the strip. Undo is the only quick way back.
3. **A library that's damaged as a whole is replaced by the next Save, without a question.** With the
   last 20 characters of its stored text cut off, none of five rhythms was listed. The Library warned of
   that, and the editor didn't. After one Save, the list had only the new rhythm and no warning. The old
   text is still in the browser's storage, but the page has no way to get at it. README.md says that a
   rhythm that can't be read "always stays kept, with its warning". The damage was done by hand, and no
   way was found for the page to cause it.
4. **The limit on first waits can take over a whole strip.** In "Normal sinus rhythm", set the sinus
   node's wait to 1390. It's still faster than the junction's 1400, yet all four sinus beats stall, and
   every QRS is a junctional backup. README.md names this limit, and the help doesn't warn of it.
