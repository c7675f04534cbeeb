import test_tabs { css, wait }
import ./driving { click_at, open_page, point_to }
import ./geometry { Point }
import ./herd { Who }
import ./reading { hooves_down, numbers, plank_point, position }

with test_tabs

test "a click lifts a plank onto the pile, and another puts it back" {
  tab = open_page()
  point_to(tab, plank_point(tab, 41))
  expect tab.texts(css(".marker")) == ["Lift out"]
  click_at(tab, plank_point(tab, 41))
  expect tab.attribute(css(".plank.out"), "id") == "plank-41" and tab.count(css(".spare")) == 1
  expect tab.texts(css(".marker")) == ["Put back"]
  click_at(tab, plank_point(tab, 41))
  expect tab.count(css(".plank.out, .spare")) == 0
}

test "putting one plank back leaves another out" {
  tab = open_page()
  tab.click("Pause")
  for plank in [41, 43, 41] { click_at(tab, plank_point(tab, plank)) }
  expect tab.count(css(".plank.out")) == 1 and tab.attribute(css(".plank.out"), "id") == "plank-43"
}

test "a plank with a hoof on it stays, and the page says whose it is" {
  (who, name) = each((Who.momo, "Momo"), (Who.norbu, "Norbu"))
  tab = open_page()
  tab.click("Pause")
  for hoof in hooves_down(tab, who) { click_at(tab, hoof) }
  expect tab.count(css(".plank.out")) == 0
  expect tab.texts(css(".marker")) == ["{name} is on it"]
  expect tab.is_visible("{name} has a hoof on that plank.") and tab.count(css(".toast")) == 1
}

test "nothing is lifted by a click on the sky or the boardwalk, or by a tug that returns" {
  tab = open_page()
  click_at(tab, Point(830.0, -150.0))
  click_at(tab, Point(1350.0, 0.0))
  expect tab.is_visible("The boardwalk is nailed down.")
  start = plank_point(tab, 41)
  point_to(tab, start)
  tab.pointer_down()
  point_to(tab, Point(start.x, -100.0))
  point_to(tab, start)
  tab.pointer_up()
  expect tab.count(css(".plank.out")) == 0
}

test "a gap made with the keyboard holds a yak up until the bridge is mended" {
  set_time_limit(120s)
  tab = open_page()
  expect tab.is_disabled("Mend")
  tab.focus(css("#stage"))
  for _ in 0..40 { tab.press("right") }
  expect tab.is_visible("Plank 64: Lift out")
  for _ in 0..3 {
    tab.press("left")
    tab.press("enter")
  }

  expect tab.count(css(".plank.out")) == 3
  wait(7s)
  expect tab.count(css("#pema.waiting")) == 1
  expect hooves_down(tab, :pema).all(hoof => hoof.x < 1200.0)
  tab.click("Mend")
  wait(3s)
  expect tab.count(css(".plank.out")) == 0 and hooves_down(tab, :pema).any(hoof => hoof.x > 1200.0)
}

test "while the camera pans, the plank that's marked is the one that a click lifts" {
  tab = open_page()
  tab.click("Follow Momo")
  wait(2s)
  point_to(tab, plank_point(tab, 43))
  wait(2s)
  shown = position(tab, ".marker").x
  tab.pointer_down()
  tab.pointer_up()
  expect shown > 890.0 and position(tab, ".plank.out").x == shown
}

test "the arrow keys keep the marker inside a close-up" {
  tab = open_page()
  tab.click("Follow Dolma")
  wait(3s)
  tab.focus(css("#stage"))
  for _ in 0..26 { tab.press("right") }

  // The picture runs from -180 to 720.
  expect 680.0 < position(tab, ".marker").x < 720.0
}

test "the marker doesn't offer a plank that has sunk away from a resting pointer" {
  tab = open_page()
  point_to(tab, plank_point(tab, 14).minus(Point(0.0, 10.0)))
  expect tab.count(css(".marker")) == 1
  tab.type("Left cable", "100")
  wait(3s)
  expect tab.count(css(".marker")) == 0
  tab.pointer_down()
  tab.pointer_up()
  expect tab.count(css(".plank.out, .toast")) == 0
}

test "a close-up that moves on doesn't leave the keys' marker out of the picture" {
  set_time_limit(120s)
  tab = open_page()
  tab.click("Follow Momo")
  wait(2s)
  tab.focus(css("#stage"))
  for _ in 0..22 { tab.press("left") }
  wait(3s)
  expect position(tab, ".marker").x > numbers(tab, "#stage", "viewBox")[0]
}
