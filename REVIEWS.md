# Reviews

## 2027-01-08, at 19f099f

### What was tried

- The page in Chromium, from 320 by 568 to 1920 by 860, by mouse, touch and keys. That included Mend and
  Undo twice over, in a pause, during a drag, with a capital U and with Notes open, and a drag that's let
  go outside the picture.
- Sixty random games of about ten minutes on the simulation, at 10 to 240 frames a second, with lifts,
  snatches, tugs, slack, Mend and Undo. Every yak kept three hooves on planks, no hoof shared a plank with
  a piece, the pieces and crossings added up, and the caravan always got going again once it was mended.
- At those rates, ten quiet minutes spill nothing. At 30, 60 and 144, one bounce mid-bridge spills from
  any yak.

### One bug

**Mend in a pause pushes a slack deck and its dots out of the close-up.**

- *Input:* open the page at 390 by 660, where it follows Norbu. Set both cables to 100%, turn Footing on,
  wait 14 seconds, press Pause, and then press Mend.
- *Right answer:* the deck under Norbu and its dots stay in view, as they were before Mend. README.md says
  that a close-up keeps "those planks and their dots in view", and excepts only a bounce or a tug, "for a
  moment". The ticket asks to see them on this phone, and its cases 2 to 4 press Mend in a pause.
- *What it did:* the deck stayed sagging, and the whole picture slid down about 45 pixels. All four dots
  went out of sight, and the strip with the legend cut off the planks under his hooves. It was the same
  ten seconds later, still paused. Of 25 pauses a second apart, 12 lost some or all of a dot. At 1280 by
  800, following Norbu, the same steps put his chosen dot under the legend.
- Undo in a pause slides the picture the other way. Bringing back full slack while following Dolma on the
  phone put her hen's head in the mist.

### For the owner to decide

1. **Undo often brings back only part of a course.** This is README.md's open question. With planks 22, 23
   and 42 out, and the caravan walking for 1 to 30 seconds after Mend, a plank stayed in on 75 of 240
   tries. The message doesn't say which, and Undo is used up. Should it come out once it's clear?
2. **Undo can cost pieces just after the press.** As the page opens, set both cables to 100% and press
   Mend. Press Undo four seconds later, and within two more, Momo and Norbu have each spilled one. The
   press itself changes no load, as rule 7 says, but the deck then drops. At 100% a spill followed 13 of
   30 Undos and 17 of 30 Mends, and at 40% or 60% it followed none. Should the cables move gently?
3. **In a wide, short window the legend still hides the dots.** At 1920 by 860, showing the whole bridge,
   set both cables to 100%, turn Footing on and wait 14 seconds. The legend covers most of Norbu's dots,
   including the chosen one. README.md allows that, and the ticket names only a phone. Should wide windows
   get the strip too?

## 2027-01-08, a second look, at 3e0e9b8

The code is the same as in the review above, so its bug and its questions still stand.

### What was tried

- The built page in Chromium, on a phone held sideways and turned during play, with large text, and in
  dark mode. Also the keys after a slider, a button or Notes has had the focus, and the bells in a pause.
- Where a tap lands all round a piece, both lying and teetering, close up and from afar.
- Forty seconds of Norbu's close-up on a fully slack deck, at each of 14 sizes of window.
- On the simulation, sixty courses of single gaps, a four-plank gap at each of 21 places for ten minutes,
  slack from 0 to 100% for ten minutes, and six quiet hours at an uneven frame rate. Nothing was wrong.
  The caravan crossed every course that it should and walked on after each Mend, no taut bridge spilled,
  and the six hours delivered three pieces for each of 1,659 crossings.

### Two bugs

**1. On a phone held sideways, none of the controls can be reached.**

- *Input:* open the page on a touch screen of 844 by 340, which is a phone on its side under the browser's
  bar, or turn an upright one to that size. Swipe up to get to the buttons. The touches were Chromium's
  emulation, and not a real phone's.
- *Right answer:* Bounce, Mend, Undo, Pause, the sliders, the counts and the cards are in sight, or can be
  scrolled to. SPEC.md says that you can slacken a cable, and a phone has no keys or wheel to fall back on.
- *What it did:* the picture filled the screen, and the page never scrolled, from any of six starting
  places or with two fingers. A swipe tugged the bridge instead, and the first one made three yaks spill.
  No swipe scrolled at 568 by 320, 667 by 375, 740 by 360 or 932 by 380 either. At 844 by 390, only one
  from the very bottom edge did, where 6 pixels are left under the picture.

**2. A click on a tilted piece can lift out the next plank, and not rescue the piece.**

- *Input:* at 1280 by 800, follow Norbu as the page opens, and press Bounce two seconds later. Press Pause
  once his salt bag has settled on the slope behind him. Click the bag's disc 20 pixels to the right of its
  middle. That's on the disc, which is 48 pixels wide, and above the boards.
- *Right answer:* the bag is rescued, and every plank stays in. README.md says that "a tap within 22 of its
  middle counts, unless that's right on another plank's board".
- *What it did:* the marker said "Lift out", the plank to the right of the bag came out, and the bag stayed
  where it was, in three tries of three.
- It's worse while a piece teeters, which is when a miss costs most. Follow Pema as the page opens, press
  Bounce two seconds later, and pause as her brick near the far bank rocks well to the left. A click just
  10 pixels left of its middle lifted the plank beside it. With the whole bridge showing, the marker
  offered "Lift out" 15 pixels from a teetering piece's middle.

### For the owner to decide

1. **The legend and the counts hide dots in a close-up too, in a middling window.** This adds to question 3
   above. At 768 by 650, follow Norbu, turn Footing on and set both cables to 100%. From 8 to 28 seconds
   in, his chosen dot is under them a quarter of the time. It's 12 to 18% at 720 by 700, 800 by 600 and
   1024 by 700, and it never happened under 704 pixels wide. Should these windows get the strip too?
2. **A close-up can go on for minutes without its yak.** At 390 by 660, where the page follows Norbu, lift
   three planks in a row by the left tower, ahead of Dolma. He crosses, comes round, and queues out of
   sight. He wasn't in the picture once in the next two minutes, and nothing said where he was. Should the
   page say so, or draw back to the whole bridge?
