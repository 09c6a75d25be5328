# Reviews

## 2027-01-09, of e0125e0

One bug, in the layout on phones. I found none in the rules for breaking, sewing, Undo, replays or
dares.

### Bug: on a phone, Undo and New suit trade places, so a tap meant for Undo can wipe the suit

**Input.** A touch screen of 390 by 844, or of 844 by 390, on a first visit with Elastic chosen.
Resew the back, and let Hail a cab finish. Scroll down to Undo. Tap "Mend 15 with elastic", and a
second later tap the middle of where Undo just was.

**The right answer.** Undo is beside New suit, as TICKET.md asks, and stays put when Mend's label
changes, as it does at 375 and 412 wide. So the second tap undoes the mend's threads, the back stays
elastic, and the book keeps its two lines.

**What it did.** While 15 were broken, New suit had dropped to a row of its own, and Undo stood in
its usual place, at x = 300 to 368. After the mend, New suit jumped back to 277 to 368, and took the
second tap. The elastic back, the book, its replays and all that Undo could take back were gone, and
New suit can't be undone.

The buttons also jump into the space that Mend had. So a second tap on its right-hand part, half a
second after the first, presses Undo or New suit. A quicker double tap is ignored. I saw the row
split at 385 to 391 wide, and on phones on their side at 667 by 375, 844 by 390 and 915 by 412. The
widths will depend on the font. It didn't happen with a mouse.

### For the owner to decide

README.md names both of these, and I saw both.

- **Undoing everything doesn't always give back the suit that you began with.** Take up Sew with
  Elastic, and hold a stroke over the top four stitches of the trouser leg. By keyboard, choose
  Loose and resew that leg. Lift the needle, and press Undo twice. Undo is then disabled, and those
  four are still elastic, though they were delivered tight. It takes a change of thread in
  mid-stroke, so it will be rare.
- **The needle sews stitches that are hidden.** Resew everything in elastic, set Stretch to 100, and
  draw the needle down the sleeve in Tight, about 7 pixels to the lower left of the seam. The back's
  top stitch, behind his arm, turns tight too. That can cost one of the four alterations in "A
  Stitch in Time". The gauge shows it, and Undo takes it back with the rest of the stroke.

### What I tried

All of it was on the built page in Chromium, with emulated touch screens and no real phone.

- About 8,500 random steps of posing, routines, strokes, resewing, mending, replays, Alter and mend,
  Undo and New suit, against a separate record of the threads. Undo always gave back the right ones,
  left the book alone and was disabled at the right times, and nothing healed by itself.
- Replays that were opened again later, about 750 times. The first and last snaps had the same
  caption, gauges and pixels, and every snap's load was past its limit.
- Greet the Duchess at 4 to 140 frames a second, and with a replay in the middle. The book was the
  same each time.
- "A Stitch in Time" with a slip that was undone before the cab, and with one undone during it.
- Quick presses of Undo from a replay, Undo and Escape by keyboard, and Undo's row in 21 windows.
- Sixty rounds of ripping and mending. Memory stayed near 27 MB, frames didn't slow, and the oldest
  run in the book still replayed.
- Mute and the dares, with the storage working, full, blocked and corrupt.
