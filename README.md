# Yaks on the Footbridge

Five yaks cross a hanging plank bridge, one hoof at a time, and you jiggle it. It's a web page of
HTML and SVG, written in Stet. Stet's pages are experimental, and this one has been tried only in
Chromium.

- **Drag** the bridge and let go, or press **Bounce**, to send waves under their hooves. With the
  picture in focus, holding the up or down arrow tugs it too, further the longer you hold.
- **Tap a plank** to lift it out, and tap the gap to put it back. With the picture in focus, the left
  and right arrows and Enter do the same.
- A hard bounce throws a piece from a load. **Tap the piece** to rescue it, before it rolls off.
- **Slacken a cable** with its slider, and its half of the deck sags and rolls in the wind.
- **Mend** puts it all right, and rescues every piece on the deck. **Undo**, or the key U, brings back
  the gaps and the slack that the last Mend took away.
- **Pause** lets you snatch a plank from under a hoof that's still in the air.
- **Press a yak's card** to follow it close up. **Footing** shows the planks as the yaks judge them,
  **Bells** turns on the sound, and **Notes** has eight things to catch them doing, and the keys.

To run it you need Node 22.15 or later, and to test it, Chromium too.

    stet run --watch
    stet prove --thorough && stet test --thorough --scripts

## The rules

1. A yak always has at least three hooves on planks.
2. It steps to the steadiest plank within reach of the leg whose turn it is, and waits if there's none.
3. A plank with a hoof on it can't be removed.
4. Every piece that has set out is in exactly one place: on its own yak, in the air, on a plank,
   delivered or lost. No yak carries more than three.
5. A piece lies only on a plank that's in, and never shares it with a hoof or another piece.
6. Undo takes out only planks that the last Mend put back, and never puts a plank in.
7. Pressing Undo changes no yak's load, and none of the counts.
8. In any window at least 320 pixels each way, every control can be reached by touch alone.
9. A tap on a piece as it's drawn never lifts a plank, and rescues a piece if there's one to rescue.
10. In a pause, neither Mend nor Undo moves the deck on the screen.

### Walking

- A plank is *within reach* if it's in the bridge, has no piece on it, lies the way that the yak is
  going, is no more than two to four planks from the hoof (by the yak's size), leaves all four hooves
  under one body, and is at least six planks from every other yak's hooves.
- A yak tries one leg for each step: its *trailing* leg, the one furthest behind its place under the
  body, with ties going to the near hind, near fore, far hind and far fore in that order. If that leg
  has no plank it waits, even when another could step. Going backward it tries only its leading leg,
  and stops to ponder if that has none.
- A plank is *steadier* the less it has moved lately, and a very steep one is unsteady too. That's
  counted in whole points, and a tie goes to the stride that the yak likes.
- A yak also waits if even the steadiest plank is past its own tolerance. After four seconds it backs
  up, ponders, and tries again.
- By the wobble underfoot, a yak shuffles past half its tolerance and braces past all of it. If it's
  still getting more than twice that a moment later, it kneels. Over a gap or a piece it stretches,
  and doesn't shuffle.
- A yak stops in line when it's less than nine planks behind another, and backs up if that one does.
- A hoof in the air isn't on a plank yet. If you take the one that it's heading for, it comes down on
  the steadiest other one in either direction, however shaky. That has to be within reach of both the
  plank that it left and the one that you took. A raised hoof is always drawn clear of the deck.
- The boardwalks on the banks are planks that are nailed down. A yak has crossed once its last hoof
  lands on the far one, and then it comes round again.
- A reload starts afresh.

### Loads

- Each yak sets out with three pieces: Pema's tea bricks, Momo's marigold bunches, Norbu's salt bags,
  Dolma's eggs and Tashi's pots. The hen always hangs on.
- A load *swings hard* when it's **more than 45 degrees** from hanging straight down. One bounce under
  a walking yak mid-bridge takes it past 50, and on a taut bridge that's left alone it has never been
  seen past 35.
- A sudden change of slack may swing a load hard too, whether a slider, Mend or Undo made it.
- A load that swings hard throws one piece, the way that it's swinging, and at most once in two
  seconds. A kneeling yak never spills. The first piece goes three planks past the hooves, the second
  two and the last one, and each is in the air for 0.8 seconds.
- A plank is *free* if it's one of the bridge's, is in, has no piece, and has no hoof on it or heading
  for it. A piece that comes down on a gap is lost. Otherwise it settles on the nearest free plank
  within three, the left one on a tie, and with none it's lost. That goes for the boardwalks too.
- A plank *shakes hard* at **12 points** or more, which is full red in Footing and too much for any
  yak. Its piece then hops to the lower of the two planks beside it, at most once in half a second. If
  that's a gap the piece is lost, and if it's otherwise not free, or neither is lower, the piece stays.
- Twenty seconds after it first settled, however it has hopped since, a piece rolls off and is lost.
  It teeters, ringed in red, for the last three. A pause stops all of this.
- A tap or Enter on a plank with a piece rescues the piece, and leaves the plank in. It counts as
  carried at once, or as delivered if its yak has crossed since spilling it. It flies back even in a
  pause. Mend rescues every piece that's lying, and leaves any that's still in the air.
- A piece is drawn on a disc at least 24 pixels wide. A tap on the disc rescues it, however it leans,
  whatever is behind it, and even in the air. Where discs overlap, the nearest middle wins. Off the disc,
  a tap within 22 pixels of its middle counts too, unless that's right on another plank's board or gap.
- If a piece lands or hops during a tap it's still rescued, and if it rolls off, its plank stays in. A tap
  on one that's already lost, or is flying home, does nothing.
- What a yak carries is delivered as its crossing is counted, and it comes round with three more.

### Undo

- The *last Mend* is the latest one that put a plank back or tightened a cable, however long ago. One
  that only rescues pieces leaves Undo as it was.
- Undo lifts out the planks that it put back, and returns both cables to their settings from just before
  it, even if they've been moved since. Planks that have been lifted since stay out.
- A plank with a hoof or a piece on it stays in, and a message says how many did. Undo is used up all the
  same. A plank that a hoof is only heading for comes out, as it does for a tap.
- Undo doesn't wind back time: the caravan carries on, and rescued pieces stay rescued. It works in a
  pause, and doesn't end it.
- Undo is disabled, and U does nothing, before the first Mend and once the last has been undone.

### The picture

- In a short window, the picture shrinks to leave room for Bounce, Mend, Undo and Pause. Whatever else
  doesn't fit is a swipe away, from the strip or the controls. A swipe on the picture tugs the bridge.
- The title and the hint are above the left tower, or between the towers if the window is too short.
- A mood bubble is drawn in front of the mist, and stays below the title and the hint.
- The legend and the counts are in a strip under the picture, so they never lie across the deck.
- A picture that's too short for everything gives up sky as the cables slacken, to keep the deck and its
  dots in view.
- A close-up sinks with the slack under its yak, to keep those planks and their dots in view. It doesn't
  follow a bounce or a tug, so a hard one can still take them to the edge for a moment. In a
  short picture it also rises on the banks, to keep its yak out of the mist. It can then cut off a slack
  deck further along.
- While the followed yak is wholly out of the picture, the close-up stays at that end of the bridge, and a
  line under the hint gives the yak's name and its bank. In the moment before the camera reaches a yak
  that's on the bridge, the line says that instead.
- A change of slack moves the picture only as time passes, as it does the deck.

## What's proved

These hold for every arrangement of planks and yaks, unless the code panics or hangs, which no proof rules
out. The proofs have their own definitions of "within reach", "trailing" and "free", in rules.stet.

They're about the simulation, which moves in *ticks* of a sixtieth of a second or less. That a tap, a key
or a button asks it for the right thing is only tested, and so is that every yak and piece gets its turn
in each tick.

Hooves and planks:

- Every yak has at least three hooves down, and every hoof that's down has a plank under it. One that's
  bracing, kneeling, waiting, in line or pondering has all four down.
- Two yaks' hooves are at least six planks apart, and a yak's hind hooves stay behind its fore hooves.
  A raised hoof counts as on the plank that it's heading for, so in the air it can be nearer.
- Lifting a plank succeeds just when it's one of the bridge's, is still in, and has no hoof or piece
  on it. Lifting one or putting it back changes just that plank, and mending puts them all back. None of
  these moves a hoof.
- Raising a hoof, landing it and coming round again change no plank, no lying piece and no other yak.
  A yak comes round only from the far bank, and to the near bank, behind all the others.

Steps:

- Every step goes to the steadiest plank within reach, whether it's forward, backward or after a snatch.
  A tie goes to the plank nearest the stride that the yak wants. Choosing that stride is only tested.
- No step aims at a gap or a piece, or moves the yak's other hooves. A hoof comes down within the
  yak's reach of the plank that it left, however often it's snatched on the way.
- Going forward a yak tries only a trailing leg, and going backward only a leading one. Its other three
  hooves never shorten that leg's reach.
- It never lifts a hoof while it stands on a plank that's past its tolerance, or toward one that is.
- It waits only if a trailing leg has no tolerable plank in reach, and always waits if the leg that it
  tried has none.
- A yak that's going forward or waiting does try a step, if its four hooves are on tolerable planks and
  it sees no yak less than nine planks ahead. It tries backward if it has waited over four seconds by its
  own clock, and otherwise forward.
- A hoof whose plank is snatched is given another on its yak's next turn, from either direction and
  however shaky.
- The yaks judge the planks by the deck's shake at the end of the tick before. Working out that shake is
  only tested.

Pieces:

- A yak's pieces, whether carried, in the air, on planks, delivered or lost, add up to three for every
  time that it has been loaded. It never carries more than three. That it's loaded just once for each
  trip is only tested, and so are the totals on the page.
- A piece lies only on one of the bridge's planks that's in, with no other piece, and with no hoof on it
  or heading for it.
- A kneeling yak never spills, and a spill throws one piece, aimed within four planks of where a hoof
  is or is heading.
- A piece that comes down settles on the nearest free plank within three, the left one on a tie. It's
  lost just when it comes down on a gap or has no such plank.
- A lying piece hops only to a plank beside it, and only when its own has 12 points of shake or more.
  It's lost only by such a hop into a gap, or once it has lain for twenty seconds. Supplying that shake
  from the deck, and noting when the piece first settled, are only tested.
- A rescue takes just that piece off the deck, and changes no plank or hoof. The piece goes back to its
  own yak, or is delivered if that yak has finished the trip that it was spilled on. Remembering which
  trip that was is only tested.
- A rescue in the air leaves one piece fewer flying, and credits its yak in the same way.
- Mending leaves no piece lying, and loses none.
- A yak is unloaded only once all four hooves have landed on the far bank, and all that it carries is
  then delivered.

Undo:

- A Mend that finds a gap or a slack cable remembers just those gaps and both cables' settings. Any other
  Mend leaves what's remembered alone, and so does the passing of time. That taps and sliders do too is
  only tested.
- Undo sets both cables as remembered, and takes out every remembered plank that has no hoof or piece on
  it. It takes out no other, and never puts one in.
- The press changes no load, piece, hoof or count. If it brings back a lot of slack, though, the deck
  drops, and that can spill a piece a moment later.
- Afterward there's nothing to undo, and with nothing to undo it changes nothing.

The compiler also checks that the page can't raise a hoof, bring a yak round or unload it, or throw, lay
or lose a piece, by any other route.

## What's only tested

- The deck's dips and waves, and how a plank's speed and slope become points of shake.
- When a yak shuffles, stretches, braces, kneels, stops in line or ponders, and how long each mood
  lasts, including that its clock makes the wait four seconds on the page.
- Which yak is seen to be ahead, and which of two legs that trail equally is tried.
- That things get anywhere: a raised hoof lands, each yak clears any row of gaps that are narrower than
  its reach, it comes round after crossing, and the caravan gets going again after mischief.
- When a load swings hard enough to spill, that one bounce does it and a quiet bridge doesn't, and that
  spills are two seconds apart. Also that the yaks walk as they used to when nothing spills.
- That a piece does come down, hop and roll off on time, that a hop goes downhill and doesn't restart its
  twenty seconds, and that a load is delivered in the very tick that its crossing is counted.
- Everything on the page: that hooves are drawn on their planks, that no plank can be lifted from under
  one that's drawn on it, the pieces, the cards, the counts, the overlay, the gestures and the keys. The
  tests check when bells ring, but nobody has listened to them.
- That Mend tightens the cables.
- That Undo keeps a pause, when its button is disabled, and how many planks it says have stayed in.
- Rules 8 to 10: reaching the controls in twenty sizes of window, what a tap hits all round a disc or a
  board, and that only time moves a close-up. The touches are Chromium's, and not a real phone's.
- Where the title, the bubbles, the dots, the legend and the counts are, in some dozens of windows, and
  when the page says that a yak is out of sight. That a bubble is in front of the mist was only checked
  by eye.

## The code

It's all in site/src.

| Part | Files |
|-|-|
| The words that the claims use | rules |
| The proved rules | stance, steadiness, crossing |
| What each yak decides, where the pieces go, and the tick, which are partly proved | yak, cargo, world |
| The rest of the simulation, as plain values | deck, herd, body, piece |
| Where things are drawn | geometry, pose, rigging, camera |
| The page's state and input | play, hand, marker, keys |
| The picture | stage, scenery, bridge, figure, loads, spillage, footing |
| Around the picture | app, controls, roster, whereabouts, notes, bells, chimes |

The page uses Stet's look, icons, dialog, toasts, tooltips and shortcuts. It leaves out
extra/zoomable, whose drag and arrow keys pan the picture, since here they tug the bridge and pick
planks. It also leaves out extra/data_table, since the five cards are buttons, with nothing to sort or
filter.
