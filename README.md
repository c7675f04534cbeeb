# Yaks on the Footbridge

This is a toy for anyone who likes jiggling things. Five yaks cross a hanging plank bridge, one hoof at
a time. You bounce it, lift out planks or slacken a cable, and watch them cope. It's a web page of HTML
and SVG, written in Stet. Stet's pages are experimental, and this one has been tried only in Chromium.

## Start here

You need Stet, and Node 22.15 or later. Run this in the project's folder, and open
<http://127.0.0.1:8080>.

    stet run --watch

Then try a rescue. Wait eleven seconds, until Norbu, the big dark yak, is in the middle of the bridge,
and press **Bounce**. A salt bag flies off his back and lands on the deck, and his card says "Carries 2
salt bags". Click the bag within twenty seconds, and he carries 3 again. **Notes** has more things to
catch the yaks doing, and lists the keys.

To check a change you also need Chromium. This takes about ten minutes:

    stet prove --thorough && stet test --thorough --scripts

## The ten rules, and how sure they are

| | Rule | Is it proved? |
|-|-|-|
| 1 | A yak always has at least three hooves on planks. | Yes. |
| 2 | It steps to the steadiest plank within reach of the leg whose turn it is, and waits if there's none. | The choice is, but measuring each plank's shake is only tested. |
| 3 | A plank with a hoof on it can't be removed. | Yes. |
| 4 | Every piece that has set out is in exactly one place: on its own yak, in the air, on a plank, delivered or lost. No yak carries more than three. | Yes, as a count of each yak's pieces. |
| 5 | A piece lies only on a plank that's in, and never shares it with a hoof or another piece. | Yes. |
| 6 | Undo takes out only planks that the last Mend put back, and never puts a plank in. | Yes, but that taps and sliders leave Mend's record alone is only tested. |
| 7 | Pressing Undo changes no yak's load, and none of the counts. | Yes. |
| 8 | In any window at least 320 pixels each way, every control can be reached by touch alone. | No, it's only tested. |
| 9 | A tap on a piece as it's drawn never lifts a plank, and rescues a piece if there's one to rescue. | No, it's only tested. |
| 10 | In a pause, neither Mend nor Undo moves the deck on the screen. | No, it's only tested. |

### What else is proved

The proofs are about the simulation, which moves in *ticks* of a sixtieth of a second or less. They hold
for every arrangement of planks and yaks, unless the code panics or hangs, which no proof rules out.

- **Hooves.** A yak that's bracing, kneeling, waiting, in line or pondering has all four down. Its hind
  hooves stay behind its fore hooves, and at least six planks from any other yak's, counting a raised hoof as
  where it's heading. It comes round only from the far bank, to the back of the line.
- **Planks.** One can be lifted just when it's in the bridge, with no hoof or piece on it. A press asks to
  lift it just then, and never if it's aimed at a piece. Lifting or putting back changes just that plank,
  Mend puts them all back, and none of these moves a hoof.
- **Steps.** Every step, even backward or after a snatch, goes to the steadiest plank within reach as of
  the tick before, and changes no other hoof, plank or piece. A tie goes to the stride that's wanted. A
  yak tries only a trailing leg forward and a leading one backward, and its other hooves never shorten
  that leg's reach. A snatched hoof gets another plank on its yak's next turn.
- **Waiting.** A yak lifts no hoof while it's on a plank past its tolerance, or toward one. It waits just
  when the trailing leg that it tries has no tolerable plank. If it's walking or waiting on tolerable
  planks, and sees no yak within eight ahead, it does try a step, which is backward after four seconds' wait.
- **Spills.** A kneeling yak never spills, and a spill throws one piece, aimed within four planks of a
  hoof. It settles or is lost just as "Loads" says below. It then hops only to the next plank, at 12 points
  of shake or more, and is lost only by a hop into a gap, or after twenty seconds.
- **Rescues.** A rescue takes one piece, credits it as "Loads" says, and changes no plank or hoof. Mend
  leaves no piece lying, and loses none. A yak is unloaded only with four hooves on the far bank, and all
  that it carries is then delivered.
- **Undo.** A Mend records just the gaps and the slack that it finds, if any, and time doesn't change that
  record. Undo sets both cables by it, takes out its planks that have no hoof or piece, and uses it up.
  With no record, it changes nothing.

The compiler also checks that the page can't raise a hoof, bring a yak round or unload it, or throw, lay
or lose a piece, by any other route.

### What's only tested

- **The inputs to those proofs** are only tested: that every yak and piece gets its turn in each tick,
  with the deck's own shake, and that a tap, a key or a button asks for the right thing. So are the stride
  that a yak wants, which yak it sees ahead, and which of two equal legs it tries.
- **Motion and timing** are only tested: the deck's waves, when each mood begins and ends, when a load
  spills, and that a piece lands, hops downhill and rolls off on time.
- **Progress** is only tested: that a hoof lands, that a yak clears gaps narrower than its reach and comes
  round, and that the caravan gets going again after mischief.
- **Some bookkeeping** is only tested: that a yak is loaded once a trip, that a piece remembers its trip
  and when it first settled, that a load is delivered as its crossing is counted, and that Mend tightens
  the cables.
- **All that the page shows and does** is only tested. That includes the hooves as they're drawn, the
  totals, the pause, Undo's button and message, what a tap hits, and the layout in some dozens of windows.

The touches are Chromium's, and not a real phone's. The tests check when bells ring, but nobody has
listened to them. That a bubble is in front of the mist was only checked by eye.

## The rules in full

### Controls

- **Drag** the bridge and let go, or press **Bounce**, to send waves along it.
- **Tap a plank** to lift it out, and tap the gap to put it back.
- With the picture in focus, the left and right arrows pick a plank, and Enter taps it. Holding the up or
  down arrow tugs the bridge there, further the longer you hold.
- **Slacken a cable** with its slider, and its half of the deck sags and rolls in the wind.
- **Mend** puts every plank back, tightens both cables, and rescues every piece that's lying. It leaves
  any that's in the air.
- **Pause** stops the yaks and the pieces, so you can snatch a plank from under a hoof that's in the air.
  A tug, a bounce or a slider ends a pause, and a tap, Mend or Undo doesn't.
- **A yak's card** follows it close up, and a page that opens under 700 pixels wide follows Norbu.
- **Footing** shows the planks as the yaks judge them, and **Bells** turns on the sound.
- A hidden tab stands still, and a reload starts afresh.

### Walking

- A plank is *within reach* if it's in the bridge, has no piece on it, lies the way that the yak is
  going, is no more than two to four planks from the hoof (by the yak's size), leaves all four hooves
  under one body, and is at least six planks from every other yak's hooves.
- A yak tries one leg for each step: its *trailing* leg, the one furthest behind its place under the
  body, with ties going to the near hind, near fore, far hind and far fore in that order. If that leg
  has no plank it waits, even when another could step. Going backward it tries only its leading leg,
  and stops to ponder if that has none.
- A plank is *steadier* the less it has moved lately, and a very steep one is unsteady too. That's
  counted in whole points of *shake*, and a tie goes to the stride that the yak likes.
- A yak also waits if even the steadiest plank is past its own tolerance. After four seconds it backs
  up, ponders, and tries again.
- By the shake underfoot, a yak shuffles past half its tolerance and braces past all of it. If it's
  still getting more than twice that a moment later, it kneels. Over a gap or a piece it stretches,
  and doesn't shuffle.
- A yak stops in line when it's less than nine planks behind another, and backs up if that one does.
- A hoof in the air isn't on a plank yet, and is always drawn clear of the deck. If you take the plank
  that it's heading for, it comes down on the steadiest other one in either direction, however shaky.
  That has to be within reach of both the plank that it left and the one that you took.
- The boardwalks on the banks are planks that are nailed down. A yak has crossed once its last hoof
  lands on the far one. What it carries is then delivered, and it comes round with three more pieces.

### Loads

- Each yak sets out with three pieces: Pema's tea bricks, Momo's marigold bunches, Norbu's salt bags,
  Dolma's eggs and Tashi's pots. The hen always hangs on.
- A load *swings hard* when it's more than 45 degrees from hanging straight down. One bounce under a
  walking yak mid-bridge does that, and a taut bridge that's left alone doesn't. A sudden change of slack
  may, whether a slider, Mend or Undo made it.
- A load that swings hard throws one piece, the way that it's swinging, and at most once in two
  seconds. A kneeling yak never spills. The first piece goes three planks past the hooves, the second
  two and the last one, and each is in the air for 0.8 seconds.
- A plank is *free* if it's one of the bridge's, is in, has no piece, and has no hoof on it or heading
  for it. A piece that comes down on a gap is lost. Otherwise it settles on the nearest free plank
  within three, the left one on a tie, and with none it's lost. That goes for the boardwalks too.
- A plank *shakes hard* at 12 points or more, which is full red in Footing and too much for any yak. Its
  piece then hops to the lower of the two planks beside it, at most once in half a second. If that's a
  gap the piece is lost, and if it's otherwise not free, or neither is lower, the piece stays.
- Twenty seconds after it first settled, however it has hopped since, a piece rolls off and is lost.
  It teeters, ringed in red, for the last three.
- **A tap rescues a piece, and lifts no plank,** if it's on the piece's plank or its disc. The disc is at
  least 24 pixels wide, and counts however it leans, whatever is behind it, and even in the air. Where
  discs overlap, the nearest middle wins. A tap within 22 pixels of the middle counts too, unless it's
  right on another plank's board or gap. A tap follows a piece that lands or hops before the release, and
  does nothing if the piece is lost by then, or is flying home.
- A rescued piece counts as carried at once, or as delivered if its yak has crossed since spilling it.
  It flies there even in a pause.

### Undo

- **Undo**, or the key U, takes back the *last Mend*, which is the latest one that put a plank back or
  tightened a cable, however long ago. Before there's one, and once it's undone, Undo is disabled.
- It lifts out the planks that the Mend put back, and returns both cables to their settings from just
  before it, even if they've been moved since. Planks that have been lifted since stay out.
- A plank with a hoof or a piece on it stays in, and a message says how many did. Undo is used up all the
  same. A plank that a hoof is only heading for comes out, as it does for a tap.
- Undo doesn't wind back time. The caravan carries on, and rescued pieces stay rescued.

### The picture

- In a short window, the picture shrinks to leave room for Bounce, Mend, Undo and Pause. Whatever else
  doesn't fit is a swipe away, from the strip or the controls. A swipe on the picture tugs the bridge.
- The title and the hint are above the left tower, or between the towers if the window is too short.
- A mood bubble is drawn in front of a close-up's mist, and stays below the title and the hint.
- The legend and the counts are in a strip under the picture, so they never lie across the deck.
- To keep the deck and Footing's dots in view, a close-up sinks with the slack under its yak, and any
  picture that's too short gives up sky. It moves only as time passes, as the deck does. It doesn't
  follow a bounce or a tug, so a hard one can take the planks to the edge for a moment.
- A short close-up rises on the banks, to keep its yak out of the mist. It can then cut off a slack deck
  further along.
- While the followed yak is wholly out of the picture, the close-up stays at that end of the bridge, and a
  line under the hint gives the yak's name and its bank. In the moment before the camera reaches a yak
  that's on the bridge, the line says that instead.

## The code

It's all in site/src. A module's tests and styles are beside it, under the same name.

| Part | Modules |
|-|-|
| The claims' own definitions, such as "within reach" | rules |
| The proved rules | stance, steadiness, crossing |
| What each yak decides, where the pieces go, and the tick, which are partly proved | yak, cargo, world |
| The rest of the simulation, as plain values | deck, herd, body, piece |
| Where things are in the scene | geometry, pose, board, disc, rigging |
| What's in view, and the page's sizes | camera, layout |
| What a press hits, and what it then does | target |
| The page's state and input | play, hand, keys |
| The picture | stage, scenery, bridge, figure, loads, spillage, footing, marker |
| Around the picture | app, controls, roster, whereabouts, notes, bells, chimes |

| Other test files | What they have |
|-|-|
| walking, spills, undo, ledger | Tests of the whole simulation |
| world, moves | Their helpers, and the moves that random tests make |
| driving, reading | Helpers that play with the page, and that read it back |

Keep rules.stet, the other spec functions, and the tests' own models and measurements apart from the code
that they check, however alike they look. Otherwise one slip would change both.

The page uses Stet's look, icons, dialog, toasts, tooltips and shortcuts. It leaves out
extra/zoomable, whose drag and arrow keys pan the picture, since here they tug the bridge and pick
planks. It also leaves out extra/data_table, since the five cards are buttons, with nothing to sort or
filter.
