# Reviews

## 2027-01-08, at 19f099f

### What was tried

- The page in Chromium, from 320 by 568 to 1920 by 860, by mouse, touch and keys. That included Mend and
  Undo twice over, in a pause, during a drag, with a capital U and with Notes open, and a drag that's let
  go outside the picture.
- Sixty random games of about ten minutes on the simulation, at 10 to 240 frames a second, with lifts,
  snatches, tugs, slack, Mend and Undo. Every yak kept three hooves on planks, no hoof shared a plank with
  a piece, the pieces and crossings added up, and the caravan always got going again once it was mended.
- At those rates, ten quiet minutes spill nothing. At 30, 60 and 144, one bounce mid-bridge spills from
  any yak.

### One bug

**Mend in a pause pushes a slack deck and its dots out of the close-up.**

- *Input:* open the page at 390 by 660, where it follows Norbu. Set both cables to 100%, turn Footing on,
  wait 14 seconds, press Pause, and then press Mend.
- *Right answer:* the deck under Norbu and its dots stay in view, as they were before Mend. README.md says
  that a close-up keeps "those planks and their dots in view", and excepts only a bounce or a tug, "for a
  moment". The ticket asks to see them on this phone, and its cases 2 to 4 press Mend in a pause.
- *What it did:* the deck stayed sagging, and the whole picture slid down about 45 pixels. All four dots
  went out of sight, and the strip with the legend cut off the planks under his hooves. It was the same
  ten seconds later, still paused. Of 25 pauses a second apart, 12 lost some or all of a dot. At 1280 by
  800, following Norbu, the same steps put his chosen dot under the legend.
- Undo in a pause slides the picture the other way. Bringing back full slack while following Dolma on the
  phone put her hen's head in the mist.

### For the owner to decide

1. **Undo often brings back only part of a course.** This is README.md's open question. With planks 22, 23
   and 42 out, and the caravan walking for 1 to 30 seconds after Mend, a plank stayed in on 75 of 240
   tries. The message doesn't say which, and Undo is used up. Should it come out once it's clear?
2. **Undo can cost pieces just after the press.** As the page opens, set both cables to 100% and press
   Mend. Press Undo four seconds later, and within two more, Momo and Norbu have each spilled one. The
   press itself changes no load, as rule 7 says, but the deck then drops. At 100% a spill followed 13 of
   30 Undos and 17 of 30 Mends, and at 40% or 60% it followed none. Should the cables move gently?
3. **In a wide, short window the legend still hides the dots.** At 1920 by 860, showing the whole bridge,
   set both cables to 100%, turn Footing on and wait 14 seconds. The legend covers most of Norbu's dots,
   including the chosen one. README.md allows that, and the ticket names only a phone. Should wide windows
   get the strip too?
