import test_tabs { becomes_true, css, wait }
import ./geometry { Point }
import ./reading { numbers, open_page, plank_point, plank_with_piece, position, spill_salt }

with test_tabs

test "a bounce under Norbu is seen to throw a salt bag in an arc, and it then rides the deck" {
  set_time_limit(120s)
  tab = open_page()
  wait(11s)
  tab.click("Bounce")
  expect becomes_true(1s, () => tab.count(css(".flying.coat-norbu")) == 1)
  expect tab.count(css("#norbu .goods")) == 2
  expect tab.texts(css("#about-norbu .carries")) == ["Carries 2 salt bags"]
  var path = List<Point>()
  while tab.count(css(".flying.coat-norbu")) == 1 {
    path.push(position(tab, ".flying.coat-norbu"))
    wait(100ms)
  }

  expect path.size >= 7 and path[3].y < path[0].y - 30.0 and path[3].y < path[6].y - 30.0
  expect path[0].x < path[3].x < path[6].x
  wait(400ms)
  for _ in 0..5 {
    wait(200ms)
    expect position(tab, ".lying.coat-norbu") == plank_point(tab, plank_with_piece(tab, :norbu))
  }
}

test "a piece teeters after seventeen seconds and is lost after twenty, not counting a pause" {
  set_time_limit(120s)
  tab = spill_salt()
  wait(10s)
  tab.click("Pause")
  wait(1m)
  tab.click("Resume")
  wait(6800ms)
  expect tab.count(css(".teetering")) == 0
  wait(400ms)
  var tilts = List<F64>()
  for _ in 0..26 {
    tilts.push(numbers(tab, ".teetering.coat-norbu", "transform")[2])
    wait(100ms)
  }

  expect tilts.any(tilt => tilt > 20.0) and tilts.any(tilt => tilt < -20.0)
  expect tab.has_text(css(".pieces"), ", 0 lost")
  plank = plank_with_piece(tab, :norbu)
  tab.click("Footing")
  expect tab.count(css("#tint-{plank}")) == 0
  wait(400ms)
  expect tab.count(css(".lying.coat-norbu")) == 0 and tab.count(css(".falling.coat-norbu")) == 1
  expect tab.has_text(css(".pieces"), ", 1 lost") and tab.count(css("#tint-{plank}")) == 1
}

test "Footing never shows a plank with a piece as in reach" {
  set_time_limit(120s)
  tab = spill_salt()
  tab.click("Footing")
  var rings_beyond = 0
  for _ in 0..30 {
    wait(200ms)
    plank = plank_with_piece(tab, :norbu)
    expect tab.count(css("#tint-{plank}, .options [cx='{plank * 20 + 7}']")) == 0
    rings_beyond += tab.count(css(".options.coat-norbu [cx='{plank * 20 + 27}']"))
  }

  expect rings_beyond > 0
}
