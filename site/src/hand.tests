import test_tabs { css, wait }
import ./reading { numbers, open_page, plank_point, point_to }

with test_tabs

test "dragging pulls the deck down, and letting go twangs it and stops the yaks" {
  tab = open_page()
  rest = plank_point(tab, 26)
  point_to(tab, rest)
  tab.pointer_down()
  point_to(tab, rest.plus(Point(0.0, 100.0)))
  wait(1s)
  expect plank_point(tab, 26).y.is_near(rest.y + 100.0, 15.0) and tab.count(css(".tug-rope")) == 1
  tab.pointer_up()
  wait(700ms)
  expect plank_point(tab, 26).y < rest.y and tab.count(css(".tug-rope")) == 0
  expect tab.count(css("#momo.bracing, #momo.kneeling")) == 1
}

test "a second finger doesn't take over a tug, and an interrupted touch lets go" {
  tab = open_page()
  tab.finger_down(css("#stage"), 590.0, 60.0)
  tab.finger_move(css("#stage"), 590.0, 170.0)
  tab.finger_down(css("#stage"), 300.0, 60.0, finger: 2)
  tab.finger_move(css("#stage"), 300.0, -40.0, finger: 2)
  tab.finger_up(finger: 2)
  wait(1s)
  expect plank_point(tab, 29).y > 150.0 and tab.count(css(".tug-rope")) == 1
  tab.cancel_touch()
  wait(700ms)
  expect plank_point(tab, 29).y < 80.0 and tab.count(css(".tug-rope")) == 0
}

test "a tug that's held still stays under the pointer while the camera pans" {
  set_time_limit(120s)
  tab = open_page()
  tab.click("Follow Momo")
  wait(2s)
  rest = plank_point(tab, 44)
  point_to(tab, rest)
  tab.pointer_down()
  point_to(tab, rest.plus(Point(0.0, 10.0)))
  left = numbers(tab, "#stage", "viewBox")[0]
  wait(2s)
  panned = numbers(tab, "#stage", "viewBox")[0] - left
  [knot_x, _, end_x, _] = numbers(tab, ".tug-rope path", "d") else panic("a rope has two ends")
  expect panned > 40.0 and end_x.is_near(rest.x + panned, 5.0) and knot_x.is_near(end_x, 10.1)
}
