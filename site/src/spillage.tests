import test_tabs { becomes_true, css, wait }
import ./driving { click_at, open_page, pick, point_to, spill_salt, throw_salt }
import ./geometry { Point }
import ./reading { numbers, plank_point, plank_with_piece, position }

with test_tabs

test "a bounce under Norbu is seen to throw a salt bag in an arc, and it then rides the deck" {
  set_time_limit(120s)
  tab = throw_salt()
  expect tab.count(css("#norbu .goods")) == 2
  expect tab.texts(css("#about-norbu .carries")) == ["Carries 2 salt bags"]
  var path = List<Point>()
  while tab.count(css(".flying.coat-norbu")) == 1 {
    path.push(position(tab, ".flying.coat-norbu"))
    wait(100ms)
  }

  expect path.size >= 7 and path[3].y < path[0].y - 30.0 and path[3].y < path[6].y - 30.0
  expect path[0].x < path[3].x < path[6].x
  wait(400ms)
  for _ in 0..5 {
    wait(200ms)
    expect position(tab, ".lying.coat-norbu") == plank_point(tab, plank_with_piece(tab, :norbu))
  }
}

test "a piece teeters after seventeen seconds and is lost after twenty, not counting a pause" {
  set_time_limit(120s)
  tab = spill_salt()
  wait(10s)
  tab.click("Pause")
  wait(1m)
  tab.click("Resume")
  wait(6800ms)
  expect tab.count(css(".teetering")) == 0
  wait(400ms)
  var tilts = List<F64>()
  for _ in 0..26 {
    tilts.push(numbers(tab, ".teetering.coat-norbu", "transform")[2])
    wait(100ms)
  }

  expect tilts.any(tilt => tilt > 20.0) and tilts.any(tilt => tilt < -20.0)
  expect tab.has_text(css(".pieces"), ", 0 lost")
  plank = plank_with_piece(tab, :norbu)
  tab.click("Footing")
  expect tab.count(css("#tint-{plank}")) == 0
  wait(400ms)
  expect tab.count(css(".lying.coat-norbu")) == 0 and tab.count(css(".falling.coat-norbu")) == 1
  expect tab.has_text(css(".pieces"), ", 1 lost") and tab.count(css("#tint-{plank}")) == 1
}

test "Footing never shows a plank with a piece as in reach" {
  set_time_limit(120s)
  tab = spill_salt()
  tab.click("Footing")
  var rings_beyond = 0
  for _ in 0..30 {
    wait(200ms)
    plank = plank_with_piece(tab, :norbu)
    expect tab.count(css("#tint-{plank}, .options [cx='{plank * 20 + 7}']")) == 0
    rings_beyond += tab.count(css(".options.coat-norbu [cx='{plank * 20 + 27}']"))
  }

  expect rings_beyond > 0
}

test "in a pause, a click or Enter rescues a piece as the marker says, and a second lifts the plank" {
  set_time_limit(120s)
  tab = spill_salt()
  wait(300ms)
  tab.click("Pause")
  plank = plank_with_piece(tab, :norbu)
  by_key = each(true, false)
  if by_key { pick(tab, plank) } else { point_to(tab, plank_point(tab, plank)) }
  expect tab.texts(css(".marker")) == ["Rescue the salt bag"]
  if by_key { tab.press("enter") } else { click_at(tab, plank_point(tab, plank)) }
  expect tab.count(css(".plank.out, .lying.coat-norbu")) == 0 and tab.is_visible("Resume")
  expect tab.count(css("#norbu .goods")) == 3
  expect tab.texts(css("#about-norbu .carries")) == ["Carries 3 salt bags"]

  // Until it has flown off, it's between the pointer and the plank.
  expect tab.texts(css(".marker")) == if by_key { ["Lift out"] } else { [] }

  // It flies from the plank to Norbu's back.
  expect position(tab, ".rescued").distance(plank_point(tab, plank)) < 1.0
  wait(500ms)
  saddle = position(tab, "#norbu .trunk").minus(Point(15.0, 57.0))
  expect position(tab, ".rescued").distance(saddle) < 45.0
  wait(200ms)
  expect tab.count(css(".rescued")) == 0 and tab.texts(css(".marker")) == ["Lift out"]

  if by_key { tab.press("enter") } else { click_at(tab, plank_point(tab, plank)) }
  expect tab.attribute(css(".plank.out"), "id") == "plank-{plank}"
}

test "Mend is enabled by pieces alone, and gives each back to its yak" {
  set_time_limit(120s)
  tab = spill_salt()
  wait(3s)
  expect tab.count(css(".lying.coat-dolma, .lying.coat-norbu")) == 2
  expect tab.texts(css(".pieces")) == ["3 delivered, 0 lost"]
  tab.click("Mend")
  expect tab.count(css(".lying")) == 0
    and tab.count(css(".rescued")) == 2
    and tab.is_disabled("Mend")
  expect tab.texts(css("#about-norbu .carries, #about-dolma .carries"))
    == ["Carries 3 salt bags", "Carries 3 eggs"]
  expect tab.texts(css(".pieces")) == ["3 delivered, 0 lost"]
}

test "a brick that Mend rescues after Pema has crossed flies to the far bank, and is delivered" {
  set_time_limit(120s)
  tab = open_page()
  tab.click("Follow Pema")
  wait(2s)
  tab.click("Bounce")
  expect becomes_true(20s, () => tab.texts(css(".tally")) == ["1 safe crossing"])
  expect tab.count(css(".lying.coat-pema")) == 1
  expect tab.texts(css(".pieces")) == ["2 delivered, 0 lost"]
  tab.click("Mend")
  expect tab.texts(css(".pieces")) == ["3 delivered, 0 lost"]
  expect tab.texts(css("#about-pema .carries")) == ["Carries 0 tea bricks"]

  // It comes down on the boardwalk, and not on her back.
  expect position(tab, ".rescued.coat-pema").x < 1280.0
  tab.set_frame_rate(60)
  var last_seen = Point(0.0, 0.0)
  while tab.count(css(".rescued.coat-pema")) == 1 {
    last_seen = position(tab, ".rescued.coat-pema")
    wait(10ms)
  }

  expect last_seen.distance(Point(1380.0, -10.0)) < 15.0
}
