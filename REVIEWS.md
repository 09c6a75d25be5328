# Reviews

## 2027-01-09, of e0125e0

One bug, in the layout on phones. I found none in the rules for breaking, sewing, Undo, replays or
dares.

### Bug: on a phone, Undo and New suit trade places, so a tap meant for Undo can wipe the suit

**Input.** A touch screen of 390 by 844, or of 844 by 390, on a first visit with Elastic chosen.
Resew the back, and let Hail a cab finish. Scroll down to Undo. Tap "Mend 15 with elastic", and a
second later tap the middle of where Undo just was.

**The right answer.** Undo is beside New suit, as TICKET.md asks, and stays put when Mend's label
changes, as it does at 375 and 412 wide. So the second tap undoes the mend's threads, the back stays
elastic, and the book keeps its two lines.

**What it did.** While 15 were broken, New suit had dropped to a row of its own, and Undo stood in
its usual place, at x = 300 to 368. After the mend, New suit jumped back to 277 to 368, and took the
second tap. The elastic back, the book, its replays and all that Undo could take back were gone, and
New suit can't be undone.

The buttons also jump into the space that Mend had. So a second tap on its right-hand part, half a
second after the first, presses Undo or New suit. A quicker double tap is ignored. I saw the row
split at 385 to 391 wide, and on phones on their side at 667 by 375, 844 by 390 and 915 by 412. The
widths will depend on the font. It didn't happen with a mouse.

### For the owner to decide

README.md names both of these, and I saw both.

- **Undoing everything doesn't always give back the suit that you began with.** Take up Sew with
  Elastic, and hold a stroke over the top four stitches of the trouser leg. By keyboard, choose
  Loose and resew that leg. Lift the needle, and press Undo twice. Undo is then disabled, and those
  four are still elastic, though they were delivered tight. It takes a change of thread in
  mid-stroke, so it will be rare.
- **The needle sews stitches that are hidden.** Resew everything in elastic, set Stretch to 100, and
  draw the needle down the sleeve in Tight, about 7 pixels to the lower left of the seam. The back's
  top stitch, behind his arm, turns tight too. That can cost one of the four alterations in "A
  Stitch in Time". The gauge shows it, and Undo takes it back with the rest of the stroke.

### What I tried

All of it was on the built page in Chromium, with emulated touch screens and no real phone.

- About 8,500 random steps of posing, routines, strokes, resewing, mending, replays, Alter and mend,
  Undo and New suit, against a separate record of the threads. Undo always gave back the right ones,
  left the book alone and was disabled at the right times, and nothing healed by itself.
- Replays that were opened again later, about 750 times. The first and last snaps had the same
  caption, gauges and pixels, and every snap's load was past its limit.
- Greet the Duchess at 4 to 140 frames a second, and with a replay in the middle. The book was the
  same each time.
- "A Stitch in Time" with a slip that was undone before the cab, and with one undone during it.
- Quick presses of Undo from a replay, Undo and Escape by keyboard, and Undo's row in 21 windows.
- Sixty rounds of ripping and mending. Memory stayed near 27 MB, frames didn't slow, and the oldest
  run in the book still replayed.
- Mute and the dares, with the storage working, full, blocked and corrupt.

## 2027-01-09, a second review, of 4569f93

Three more bugs, all in the controls and how they're shown. I found none in the rules. The code
hasn't changed since the review above, so its bug is still there.

### Bug: on a phone, scrolling down to the workbench can rip the suit

**Input.** A touch screen of 390 by 844, on a first visit. Swipe straight up by 150 pixels to scroll,
with the finger landing on the right-hand part of the Bow slider, at about (85, 592). The sliders
lie across the middle of the only part of the screen that scrolls, and the workbench is below them.

**The right answer.** The page scrolls and he stays at ease. A swipe that starts on a routine's
button does just that. The player didn't ask for a pose, and Undo can't take back a rip.

**What it did.** The page scrolled, and Bow jumped to 87 and stayed there. Four seconds later the
seat showed "1 of 12 holding", and a dare had been won. At 390 by 664, such swipes from the far ends
of the three sliders broke from 5 to 24 stitches or buttons. One that began on Squat during Hail a
cab stopped the cab, and left him in a pose. A plain slider on an empty page jumps in the same way
in this Chromium, so other browsers may differ.

### Bug: in a high-contrast theme, the gauges show no load

**Input.** Turn on forced colors, as Windows' contrast themes do, in light or dark. Set Bow to 60.

**The right answer.** The back's bars stand between 41% and 77% full, as they do without the theme.
README.md says to watch the gauges, and that a bar is full at its limit.

**What it did.** Every gauge was a row of flat dashes, under the words "A full bar is a stitch at
its limit". They stayed flat through a rip, and only the crosses for broken ones appeared. The
threads' colors were gone too, so a "mixed" gauge can't show which stitches were altered.

### Bug: on a small phone on its side, the stage's buttons cover his trousers

**Input.** A touch screen of 568 by 260, which is a small phone less its browser's bars. Take up Sew,
and draw the needle down the trouser leg from its top stitch. Then tap the middle of that seam.

**The right answer.** The leg shows "10 of 10 holding, elastic", as it does with a mouse in the same
window. README.md says that the page fits from 320 by 256 up, and that one stroke mends any seam.

**What it did.** The trouser leg and the lower half of the seat were behind the Pull and Replay
buttons. The stroke sewed nothing, and the tap changed the tool to Pull. At 640 by 280 the lower half
of the seat was still covered. At 640 by 360 and 667 by 331, both seams were clear.

### For the owner to decide

- **Pulling his hat down can throw him backward.** At 1280 by 800, drag from the "Pull to bow" dot
  200 pixels down and 5 to the left, and Bow is 76. Make that 10 to the left, and Bow is -100 and
  all five buttons pop. README.md lets a drag do either, but there's no pose between the two.
- **On a phone, "Dare won" covers his hat.** At 390 by 664 it took a press that was meant for the
  hat, so he didn't move. It goes after a few seconds.
- **Turning the phone in mid-stroke sews stitches that the finger didn't cross.** A stroke on the
  trouser leg altered the seat too. The gauge shows it, and it will be rare.

### What I tried

Except where it says otherwise, it was on the built page in Chromium. Touch and forced colors were
emulated, and I had no real phone.

- Three fingers at once, a cancelled touch, two mouse buttons at once, and letting go off the stage.
- Tab and Shift-Tab round the page in six windows, with and without a replay. The focus was never
  hidden. A held Enter undid once, and Escape closed a replay even after its button was disabled.
- Back, reload, and two tabs winning dares at once. No dare was lost, and Mute reached both tabs.
- The sound's output through two routines and a rip of several seams. It peaked near half of full
  scale, was silent while muted, and came back afterward.
- Pictures of twelve extreme poses with every seam gone. They showed only stuffing, shirt and shorts.
- A default font of 24 pixels, and a processor slowed six times, which gave about 12 frames a second.
- In tests that I didn't commit, all four routines in all 243 suits whose seams have one thread each.
  Loose never raced, tight never ticked along, and no single thread survived the exercises. In 297
  mixes of pose and thread, the gong rang in every one where a button reached it.
