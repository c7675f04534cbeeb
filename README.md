# Yaks on the Footbridge

Five yaks cross a hanging plank bridge, one hoof at a time, and you jiggle it. It's a web page of
HTML and SVG, written in Stet. Stet's pages are experimental, and this one has been tried only in
Chromium.

- **Drag** the bridge and let go, or press **Bounce**, to send waves under their hooves.
- **Tap a plank** to lift it out, and tap the gap to put it back. With the picture in focus, the left
  and right arrows and Enter do the same.
- **Slacken a cable** with its slider, and its half of the deck sags and rolls in the wind.
- **Mend** undoes it all. **Pause** lets you snatch a plank from under a hoof that's still in the air.
- **Press a yak's card** to follow it close up. **Footing** shows the planks as the yaks judge them,
  **Bells** turns on the sound, and **Notes** has six things to catch them doing, and the keys.

To run it you need Node 22.15 or later, and to test it, Chromium too.

    stet run --watch
    stet prove --thorough && stet test --thorough --scripts

## The rules

1. A yak always has at least three hooves on planks.
2. It steps to the steadiest plank within reach, and waits if there's none.
3. A plank with a hoof on it can't be removed.

Where the brief was silent, the page decides as follows.

- A plank is *within reach* if it's in the bridge, lies the way that the yak is going, is no more than
  two to four planks from the hoof (by the yak's size), leaves all four hooves under one body, and
  doesn't crowd another yak.
- A yak tries one leg for each step: its *trailing* leg, the one furthest behind its place under the
  body. If that has no plank it waits, even when another leg could step. Going backward it tries only
  its leading leg, and stops to ponder if that has none.
- A plank is *steadier* the less it has moved lately, and a very steep one is unsteady too. That's
  counted in whole points, and a tie goes to the stride that the yak likes.
- A yak also waits if even the steadiest plank is past its own tolerance. After four seconds it backs
  up, ponders, and tries again.
- By the wobble underfoot, a yak shuffles past half its tolerance and braces past all of it. If it's
  still getting more than twice that a moment later, it kneels.
- A hoof in the air isn't on a plank yet. If you take the one that it's heading for, it comes down on
  the steadiest other one in either direction, however shaky.
- The boardwalks on the banks are planks that are nailed down. A yak that has crossed comes round
  again.

## What's proved

These hold for every arrangement of planks and yaks, for calls that return. Nothing is proved about
panics.

- Every yak has at least three hooves down, and every hoof that's down has a plank under it.
- Lifting a plank succeeds just when it's one of the bridge's, is still in, and has no hoof on it. It
  changes no other plank, and no hoof.
- Given a leg, a heading, a tolerance and each plank's shake, a step goes to a plank within reach that
  no other in reach beats. It's refused, and nothing changes, just when none in reach is tolerable.
  Working out the shake, and choosing those inputs, are only tested.
- No step aims at a gap, goes further than the yak's reach, or moves its other hooves.
- A raised hoof always has a plank within reach to come down on.
- Two yaks' hooves are always at least six planks apart, and a yak's hind hooves stay behind its fore
  hooves.

## What's only tested

The deck's dips and waves, the moods, which gaps each yak can clear, and that the caravan gets going
again after mischief. So is everything on the page: that hooves are drawn on their planks, the cards,
the count of crossings, the overlay, the gestures and the keys. The tests check when bells ring, but
nobody has listened to them.

## The code

It's all in site/src.

| Part | Files |
|-|-|
| The proved rules | stance, steadiness, crossing |
| The simulation, as plain values | deck, herd, yak, body, world |
| Where things are drawn | geometry, pose, rigging, camera |
| The page's state and input | play, hand, marker, keys |
| The picture | stage, scenery, bridge, figure, loads, footing |
| Around the picture | app, controls, roster, notes, bells, chimes |

The page uses Stet's look, icons, dialog, toasts, tooltips and shortcuts. It leaves out
extra/zoomable, whose drag and arrow keys pan the picture, since here they tug the bridge and pick
planks. It also leaves out extra/data_table, since the five cards are buttons, with nothing to sort or
filter.
