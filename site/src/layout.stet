// How the page is laid out in a window of a given size. Every length here is in pixels.

pub data WindowSize { width: Int, height: Int }

// The style sheets measure in rems, which are this big unless someone has enlarged their text.
const rem = 16

// Under this width, the whole bridge is too small to play with.
const least_width_for_whole_bridge = 700

// Under this width, the picture is too short for both a yak on the bank and a slack deck.
const least_width_for_roomy_close_up = 480

// Under this width, the strip has two rows. That's the 44rem of style.css and footing.css.
const least_width_for_one_row_strip = 44 * rem

// From this width on, the controls are sure to fit in one row.
const least_width_for_one_row_controls = 1200

// The picture is usually as tall as style.css asks of the whole scene, which is 24rem. On a phone
// it gives up as much as 3.5rem of that to the strip. The slope between the two was chosen so that
// a common phone, 390 wide, gives up all of it.
const usual_height = 24.0 * F64(rem)
const phone_height = 20.5 * F64(rem)
const phone_height_per_width = 0.84

// A wide picture needs room from the towers' tops down to a slack deck. That's about 475 of the
// scene's units, where the whole bridge's view is 1640 across.
const bridge_height_per_width = 0.29

// The strip, the controls and the cards take no more than this, by whether the controls may wrap.
const most_below_if_wrapped = 420.0
const most_below_if_one_row = 280.0

// This holds the strip, with its two rows or its one, and the first row of controls.
const in_sight_with_two_row_strip = 120.0
const in_sight_with_one_row_strip = 100.0

// The title fits above the left tower in a window that's as tall as these two together. The first
// is for the tower and the title, which grow with the width. The second is for what doesn't: about
// 230 under the picture, and the header's 70 twice over, since the bridge is centered.
const sky_percent_of_width = 30
const sky_allowance = 23 * rem

// In a close-up, the mist behind the title and the hint is about this deep.
pub const mist_depth = 80.0

pub fn WindowSize.opens_close_up(self) -> Bool { @width < least_width_for_whole_bridge }

pub fn WindowSize.has_cramped_close_up(self) -> Bool { @width < least_width_for_roomy_close_up }

// Whether the whole bridge's left tower can reach up to where the title usually is.
pub fn WindowSize.has_low_sky(self) -> Bool {
  @height < @width * sky_percent_of_width / 100 + sky_allowance
}

// The picture is at least this high, and also takes any height that the page has left over.
pub fn WindowSize.least_picture_height(self) -> F64 {
  (width, height) = (F64(@width), F64(@height))
  wanted = max(
    (phone_height_per_width * width).clamp(phone_height, usual_height),
    bridge_height_per_width * width,
  )

  min(max(wanted, height - @most_below_picture()), height - @kept_in_sight())
}

fn WindowSize.most_below_picture(self) -> F64 {
  if @width < least_width_for_one_row_controls {
    most_below_if_wrapped
  } else {
    most_below_if_one_row
  }
}

// The picture takes every swipe as a tug, so it never fills the window. This much stays in sight
// under it, and can be swiped.
fn WindowSize.kept_in_sight(self) -> F64 {
  if @width < least_width_for_one_row_strip {
    in_sight_with_two_row_strip
  } else {
    in_sight_with_one_row_strip
  }
}

test "the picture's least height changes at each threshold" {
  (width, height, least) = each(
    (390, 660, 328.0),
    (425, 660, 357.0),
    (600, 660, 384.0),
    (2000, 800, 580.0),
    (1199, 1000, 580.0),
    (1200, 1000, 720.0),
    (703, 340, 220.0),
    (704, 340, 240.0),
  )

  expect WindowSize { width, height }.least_picture_height().is_near(least, 1e-9)
}

expect [667, 668].map(height => WindowSize { width: 1000, height }.has_low_sky()) == [true, false]

expect [479, 480].map(width => WindowSize { width, height: 800 }.has_cramped_close_up())
  == [true, false]
