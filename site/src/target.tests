import test_tabs { BrowserTab, becomes_true, css, wait }
import ./driving {
  click_at, click_pixel, open_page, open_window, point_to, point_to_pixel, slacken_both, spill_salt,
  throw_salt,
}
import ./reading { middle_of, numbers, plank_point, plank_with_piece, planks_with_pieces, position }
import ./stance { Leg }
import ./world { throw }

with test_tabs

test "a press rescues a piece, puts a gap's plank back, lifts a bare one, and otherwise says why not" {
  var world = World()
  world.advance(20.0)
  world.lift_out(50)
  throw(edit world, :momo, 40)
  world.advance(1.0)
  piece = world.crossing.pieces[40].piece
  stance = world.stance(:pema)
  leg = Leg.all.first_where(one => stance.is_down(one)) else panic("three hooves are down")

  expect effect_of(world, :piece(piece)) == :rescue(piece)
  expect effect_of(world, :plank(40)) == :rescue(piece)
  expect effect_of(world, :plank(50)) == :put_back(50)
  expect effect_of(world, :plank(63)) == :lift_out(63)
  expect effect_of(world, :plank(stance.plank(leg))) == :under_hoof(:pema)
  expect effect_of(world, :plank(each(-1, 64))) == :nailed_down
}

test "on a phone, a piece is big enough to see and to tap, and the plank beside it can still be lifted" {
  set_time_limit(120s)
  tab = open_window(390, 800, is_touch: true)
  tab.click("Bounce")
  wait(2s)
  tab.click("Pause")
  if each(false, true) { tab.click("Whole bridge") }
  wait(2s)
  expect not tab.overflows_horizontally(css("html"))
  expect tab.bounding_box(css(".lying.coat-norbu .disc")).width >= 24.0

  plank = plank_with_piece(tab, :norbu)
  beside = plank_point(tab, plank + 1)
  tab.finger_down(css("#stage"), beside.x, beside.y)
  tab.finger_up()
  expect tab.attribute(css(".plank.out"), "id") == "plank-{plank + 1}"

  // This is 18 pixels to one side, over another plank.
  pixel = numbers(tab, "#stage", "viewBox")[2] / 390.0
  wide = plank_point(tab, plank).plus(Point(18.0, -14.0).times(pixel))
  tab.finger_down(css("#stage"), wide.x, wide.y)
  tab.finger_up()
  expect tab.count(css(".lying.coat-norbu")) == 0 and tab.count(css(".plank.out")) == 1
  expect tab.texts(css("#about-norbu .carries")) == ["Carries 3 salt bags"]
}

test "a press on a piece lifts no plank, though the piece hops or rolls off before the release" {
  set_time_limit(120s)
  tab = spill_salt()
  wait(300ms)
  plank = plank_with_piece(tab, :norbu)
  point_to(tab, plank_point(tab, plank))
  tab.pointer_down()
  does_hop = each(true, false)
  if does_hop { tab.press("b") }
  expect becomes_true(21s, () => tab.count(css("#piece-{plank}")) == 0)
  tab.pointer_up()
  expect tab.count(css(".plank.out")) == 0
  expect tab.count(css(".rescued.coat-norbu")) == if does_hop { 1 } else { 0 }
}

test "a press on a piece in the air rescues it on release, though it has landed by then" {
  set_time_limit(120s)
  tab = throw_salt()
  wait(300ms)
  point_to_pixel(tab, middle_of(tab.bounding_box(css(".flying.coat-norbu .disc"))))
  tab.pointer_down()
  wait(1s)
  expect tab.count(css(".lying.coat-norbu")) == 1
  expect tab.texts(css("#about-norbu .carries")) == ["Carries 2 salt bags"]
  tab.pointer_up()
  expect tab.texts(css("#about-norbu .carries")) == ["Carries 3 salt bags"]
  expect tab.count(css(".plank.out, .lying.coat-norbu")) == 0
}

// Follows a yak as the page opens, bounces it two seconds later, and pauses after `time`.
fn paused_after_bounce(name: Str, time: Duration) -> BrowserTab {
  tab = open_page()
  tab.click("Follow {name}")
  wait(2s)
  tab.click("Bounce")
  wait(time)
  tab.click("Pause")
  wait(2s)
  tab
}

test "a click on a salt bag that lies on a slope rescues it, 20 pixels right of its middle" {
  set_time_limit(120s)
  tab = paused_after_bounce("Norbu", 3s)
  pixel = middle_of(tab.bounding_box(css(".lying.coat-norbu .disc"))).plus(Point(20.0, 0.0))
  point_to_pixel(tab, pixel)
  expect tab.texts(css(".marker")) == ["Rescue the salt bag"]
  click_pixel(tab, pixel)
  expect tab.texts(css("#about-norbu .carries")) == ["Carries 3 salt bags"]
  expect tab.count(css(".plank.out")) == 0
}

test "a click on a teetering brick rescues it, and one on a board that's clear of it lifts that" {
  set_time_limit(120s)
  tab = paused_after_bounce("Pema", 19900ms)
  expect numbers(tab, ".teetering.coat-pema", "transform")[2] <= -35.0
  plank = plank_with_piece(tab, :pema)
  click_at(tab, plank_point(tab, plank + 1))
  expect tab.attribute(css(".plank.out"), "id") == "plank-{plank + 1}"
  click_at(tab, plank_point(tab, plank + 1))

  click_pixel(
    tab,
    middle_of(tab.bounding_box(css(".lying.coat-pema .disc"))).minus(Point(10.0, 0.0)),
  )
  expect tab.count(css(".rescued.coat-pema")) == 1
  expect tab.count(css(".lying.coat-pema, .plank.out")) == 0
}

test "however a piece leans, all of its disc and 22 pixels round it are its own, or a nearer one's" {
  set_time_limit(240s)

  // These leave pieces that have just landed, lie on a slope, or teeter to either side.
  (name, time) = each(("Norbu", 1200ms), ("Norbu", 3s), ("Pema", 19900ms), ("Pema", 20100ms))
  tab = paused_after_bounce(name, time)
  point_round_each_piece(tab)
  tab.click("Whole bridge")
  wait(2s)
  point_round_each_piece(tab)

  // From this far off, the discs cover several boards.
  tab.resize(390, 800)
  wait(200ms)
  point_round_each_piece(tab)
}

fn point_round_each_piece(tab: BrowserTab) {
  stage = tab.bounding_box(css("#stage"))
  drawn_radius = max(17.0 * stage.width / numbers(tab, "#stage", "viewBox")[2], 12.0)
  middles = tab.bounding_boxes(css(".lying .disc")).map(middle_of)
  planks = planks_with_pieces(tab)
  for plank in planks {
    middle = middle_of(tab.bounding_box(css("#piece-{plank} .disc")))
    tilt = numbers(tab, "#piece-{plank}", "transform")[2]

    // The first of these are on the rim. The last three are clear of the boards.
    probes = List.filled_by(12, hour => (30.0 * F64(hour), 1.04 * drawn_radius))
      + [-40.0, 0.0, 40.0].map(degrees => (degrees, 21.5))
    for (degrees, distance) in probes {
      pixel = middle.plus(Point(0.0, -distance).turned((tilt + degrees).to_radians()))
      is_nearest = middles.all(other => other == middle or other.distance(pixel) > distance + 0.5)
      if not is_nearest or not (0.0 < pixel.x < stage.width) { continue }
      point_to_pixel(tab, pixel)
      expect tab.has_text(css(".marker"), "Rescue")
      expect position(tab, ".marker") == plank_point(tab, plank)
    }
  }
}

test "however a board leans, each of its corners is its own" {
  set_time_limit(120s)
  tab = open_page()
  slacken_both(tab)
  wait(8s)
  tab.click("Pause")

  // The drop has spilled some pieces, which would be in front of the boards until they're home.
  tab.click("Mend")
  expect tab.count(css(".rescued")) > 0
  wait(1s)
  for plank in 0..64 by 7 {
    tilt = numbers(tab, "#plank-{plank}", "transform")[2].to_radians()
    for corner in [Point(-4.5, -7.0), Point(10.5, -7.0), Point(4.5, 13.0), Point(-10.5, 13.0)] {
      point_to(tab, plank_point(tab, plank).plus(corner.turned(tilt)))
      expect position(tab, ".marker") == plank_point(tab, plank)
    }
  }
}

test "a click on a piece in the air rescues it, and lifts no plank" {
  set_time_limit(120s)
  tab = throw_salt()
  wait(each(300ms, 700ms))
  tab.click("Pause")
  click_pixel(tab, middle_of(tab.bounding_box(css(".flying.coat-norbu .disc"))))
  expect tab.count(css(".plank.out, .flying.coat-norbu")) == 0
  expect tab.count(css(".rescued.coat-norbu")) == 1
  expect tab.texts(css("#about-norbu .carries")) == ["Carries 3 salt bags"]
}

test "a click on a piece that has just been lost or rescued lifts no plank" {
  set_time_limit(120s)
  tab = spill_salt()
  state = each("falling", "rescued")
  if state == "rescued" { tab.click("Mend") }
  expect becomes_true(21s, () => tab.count(css(".{state}.coat-norbu")) == 1)
  counts = tab.texts(css(".pieces, .carries"))
  click_pixel(tab, middle_of(tab.bounding_box(css(".{state}.coat-norbu .disc"))))
  expect tab.count(css(".plank.out")) == 0 and tab.texts(css(".pieces, .carries")) == counts
}

test "where two discs overlap, the nearer middle wins" {
  set_time_limit(120s)
  tab = spill_salt()
  for _ in 0..2 {
    wait(2500ms)
    tab.click("Bounce")
  }

  wait(2s)
  tab.click("Pause")
  tab.resize(320, 800)
  wait(1s)
  planks = planks_with_pieces(tab)
  middles = planks.map(plank => middle_of(tab.bounding_box(css("#piece-{plank} .disc"))))
  first = List
      .filled_by(planks.size - 1, i => i)
      .first_where(i => middles[i].distance(middles[i + 1]) < 20.0)
    else panic("no discs overlap")
  for (part, nearer) in [(0.4, first), (0.6, first + 1)] {
    point_to_pixel(tab, middles[first].toward(middles[first + 1], part))
    expect position(tab, ".marker") == plank_point(tab, planks[nearer])
  }
}
