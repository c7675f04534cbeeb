import test_tabs { BrowserTab, css, wait }
import ./driving { click_at, open_page, pick, point_to, point_to_pixel }
import ./geometry { Point }
import ./reading { middle_of, numbers, plank_point, position }

with test_tabs

test "dragging pulls the deck down, and letting go twangs it and stops the yaks" {
  tab = open_page()
  rest = plank_point(tab, 26)
  point_to(tab, rest)
  tab.pointer_down()
  point_to(tab, rest.plus(Point(0.0, 100.0)))
  wait(1s)
  expect plank_point(tab, 26).y.is_near(rest.y + 100.0, 15.0) and tab.count(css(".tug-rope")) == 1
  tab.pointer_up()
  wait(700ms)
  expect plank_point(tab, 26).y < rest.y and tab.count(css(".tug-rope")) == 0
  expect tab.count(css("#momo.bracing, #momo.kneeling")) == 1
}

test "a second finger doesn't take over a tug, and an interrupted touch lets go" {
  tab = open_page()
  tab.finger_down(css("#stage"), 590.0, 60.0)
  tab.finger_move(css("#stage"), 590.0, 170.0)
  tab.finger_down(css("#stage"), 300.0, 60.0, finger: 2)
  tab.finger_move(css("#stage"), 300.0, -40.0, finger: 2)
  tab.finger_up(finger: 2)
  wait(1s)
  expect plank_point(tab, 29).y > 150.0 and tab.count(css(".tug-rope")) == 1
  tab.cancel_touch()
  wait(700ms)
  expect plank_point(tab, 29).y < 80.0 and tab.count(css(".tug-rope")) == 0
}

test "a tug that's held still stays under the pointer while the camera pans" {
  set_time_limit(120s)
  tab = open_page()
  tab.click("Follow Momo")
  wait(2s)
  rest = plank_point(tab, 44)
  point_to(tab, rest)
  tab.pointer_down()
  point_to(tab, rest.plus(Point(0.0, 10.0)))
  left = numbers(tab, "#stage", "viewBox")[0]
  wait(2s)
  panned = numbers(tab, "#stage", "viewBox")[0] - left
  [knot_x, _, end_x, _] = numbers(tab, ".tug-rope path", "d") else panic("a rope has two ends")
  expect panned > 40.0 and end_x.is_near(rest.x + panned, 5.0) and knot_x.is_near(end_x, 10.1)
}

type Stir = follow_momo | follow_dolma | slacken | bounce

// Opens the page with something about to move the camera or the deck.
fn stirred_page() -> BrowserTab {
  tab = open_page()
  match each(Stir.follow_momo, :follow_dolma, :slacken, :bounce) {
    :follow_momo => tab.click("Follow Momo")
    :follow_dolma => tab.click("Follow Dolma")
    :slacken => tab.type("Right cable", "100")
    :bounce => tab.click("Bounce")
  }

  tab
}

// The point of the scene that's now at the pixel where `first` was, when the page opened.
fn now_at(tab: BrowserTab, first: Point) -> Point {
  box = numbers(tab, "#stage", "viewBox")
  middle = Point(box[0] + box[2] / 2.0, box[1] + box[3] / 2.0)
  middle.plus(first.minus(Point(640.0, -60.0)).times(box[2] / 1640.0))
}

test "whatever moves, the marker is on the plank that's under a resting pointer, or on none" {
  set_time_limit(120s)
  tab = stirred_page()
  first = Point(770.0, 45.0)
  point_to(tab, first)
  for _ in 0..12 {
    wait(100ms)
    pointer = now_at(tab, first)
    plank = plank_point(tab, (pointer.x / 20.0).to_int_clamped())
    if tab.count(css(".marker")) == 0 {
      expect not plank.y.is_near(pointer.y, 30.0)
    } else {
      expect plank.y.is_near(pointer.y, 42.0)
        and position(tab, ".marker").x.is_near(pointer.x, 11.0)
    }
  }
}

test "whatever moves, a tug's rope runs from the pointer to the plank that's level with it" {
  set_time_limit(120s)
  tab = stirred_page()
  first = Point(770.0, 90.0)
  point_to(tab, Point(770.0, 60.0))
  tab.pointer_down()
  point_to(tab, first)
  for _ in 0..8 {
    wait(100ms)
    rope = numbers(tab, ".tug-rope path", "d")
    expect Point(rope[2], rope[3]).distance(now_at(tab, first)) < 2.0
    expect rope[0].is_near(rope[2], 10.1)
  }
}

test "whatever moves, the plank that the keys have picked is in the picture" {
  set_time_limit(120s)
  tab = stirred_page()
  tab.focus(css("#stage"))
  for _ in 0..24 { tab.press("right") }
  for _ in 0..8 {
    wait(100ms)
    box = numbers(tab, "#stage", "viewBox")
    expect box[0] < position(tab, ".marker").x < box[0] + box[2]
  }
}

test "the down arrow pulls the deck down at the marked plank, and letting go twangs it" {
  tab = open_page()
  rest = plank_point(tab, 26)
  pick(tab, 26)
  tab.key_down("down")
  wait(1500ms)
  expect plank_point(tab, 26).y > rest.y + 80.0 and tab.count(css(".tug-rope")) == 1
  tab.key_up("down")
  wait(700ms)
  expect plank_point(tab, 26).y < rest.y and tab.count(css(".tug-rope")) == 0
}

test "an arrow key that's held takes the deck as far as the pointer can, at any plank and either way" {
  set_time_limit(120s)
  (plank, key, far) = each((26, "down", 220.0), (44, "up", -220.0), (6, "up", -220.0))
  (keyed, dragged) = (open_page(), open_page())
  rest = plank_point(dragged, plank)
  point_to(dragged, rest)
  dragged.pointer_down()
  point_to(dragged, rest.plus(Point(0.0, far)))
  pick(keyed, plank)
  keyed.key_down(key)
  wait(2s)
  expect not plank_point(dragged, plank).y.is_near(rest.y, 40.0)
  expect plank_point(keyed, plank).y.is_near(plank_point(dragged, plank).y, 3.0)
}

test "a tap of an arrow is a gentle tug, and the left and right arrows slide a held one along" {
  tab = open_page()
  rest = plank_point(tab, 26)
  pick(tab, 26)
  tab.key_down("down")
  wait(200ms)
  expect rest.y + 3.0 < plank_point(tab, 26).y < rest.y + 30.0
  tab.press("left")
  expect numbers(tab, ".tug-rope path", "d")[0] == 510.0
}

test "a key's tug ends when that key is let go or the focus leaves, and no sooner" {
  tab = open_page()
  tab.click("Pause")
  pick(tab, 30)
  tab.key_down("down")
  tab.press("up")
  tab.press("f")
  expect tab.count(css(".tug-rope")) == 1 and tab.is_visible("Pause")
  match each("let go", "tab", "?") {
    "let go" => tab.key_up("down")
    key => tab.press(key)
  }

  wait(200ms)
  expect tab.count(css(".tug-rope")) == 0
}

test "the pointer and the keys don't take a tug from each other" {
  tab = open_page()
  pick(tab, 26)
  tab.key_down("down")
  click_at(tab, plank_point(tab, 41))
  expect numbers(tab, ".tug-rope path", "d")[0] == 530.0 and tab.count(css(".plank.out")) == 0
  tab.key_up("down")

  tab.pointer_down()
  point_to(tab, Point(830.0, 120.0))
  tab.press("up")
  expect numbers(tab, ".tug-rope path", "d")[0] == 830.0
}

test "a right click does nothing, a slip of 4 pixels is a tap, and 8 is a tug, which ends a pause as a slider does" {
  tab = open_page()
  tab.click("Pause")
  point_to(tab, plank_point(tab, 41))
  tab.right_click(css("#stage"))
  expect tab.texts(css(".marker")) == ["Lift out"] and tab.count(css(".plank.out")) == 0

  pixel = middle_of(tab.bounding_box(css("#plank-41")))
  point_to_pixel(tab, pixel)
  tab.pointer_down()
  point_to_pixel(tab, pixel.plus(Point(0.0, 4.0)))
  tab.pointer_up()
  expect tab.attribute(css(".plank.out"), "id") == "plank-41" and tab.is_visible("Resume")

  point_to_pixel(tab, pixel)
  tab.pointer_down()
  point_to_pixel(tab, pixel.plus(Point(0.0, 8.0)))
  expect tab.count(css(".tug-rope")) == 1 and tab.is_visible("Pause")
  tab.pointer_up()
  expect tab.attribute(css(".plank.out"), "id") == "plank-41"

  tab.click("Pause")
  expect tab.is_visible("Resume")
  tab.type("Left cable", "20")
  expect tab.is_visible("Pause")
}
