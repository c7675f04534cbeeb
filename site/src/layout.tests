// Where the page puts things in windows of different shapes.
import test_tabs { BoundingBox, BrowserTab, css, wait }
import ./driving { open_window, slacken_both }
import ./geometry { Point }
import ./herd { Who }
import ./reading { middle_of, plank_point }

with test_tabs

type Screen { tab: BrowserTab, width: Int, height: Int }

fn touch_screen(width: Int, height: Int) -> Screen {
  Screen { tab: open_window(width, height, is_touch: true), width, height }
}

fn Screen.turn_to(edit self, width: Int, height: Int) {
  (@width, @height) = (width, height)
  @tab.resize(width, height)
  wait(100ms)
}

fn Screen.holds(self, box: BoundingBox) -> Bool {
  0.0 <= box.x
    and box.x + box.width <= F64(@width)
    and 0.0 <= box.y
    and box.y + box.height <= F64(@height)
}

fn Screen.shows(self, target: Str) -> Bool { @tab.bounding_boxes(target).all(box => @holds(box)) }

// Its points are pixels of the screen.
fn Screen.swipe(self, from: Point, to: Point) {
  scrolled = -@tab.bounding_box(css("main")).y
  @tab.finger_down(css("main"), from.x, from.y + scrolled)
  @tab.finger_move(css("main"), to.x, to.y + scrolled)
  expect @tab.count(css(".tug-rope")) == 0
  @tab.finger_up()
}

// A test's own steps would scroll to their target, as no finger can, so this swipes to it first.
fn Screen.swipe_to(self, target: Str) {
  (width, height) = (F64(@width), F64(@height))
  for _ in 0..16 {
    box = @tab.bounding_box(target)
    if @holds(box) { return }
    if box.y + box.height > height {
      @swipe(Point(6.0, height - 30.0), Point(6.0, height - 130.0))
    } else {
      from = Point(width - 20.0, middle_of(box).y)
      @swipe(from, from.minus(Point(min(box.x + box.width + 20.0 - width, width - 40.0), 0.0)))
    }
  }

  expect @shows(target)
}

fn Screen.tap(self, target: Str) {
  @swipe_to(target)
  @tab.tap(target)
}

test "a phone on its side shows the deck and the four buttons, and a finger can get to the rest" {
  set_time_limit(240s)
  (opened, turned) = each(
    ((844, 340), (844, 340)),
    ((667, 375), (667, 375)),
    ((390, 660), (844, 340)),
    ((568, 320), (568, 320)),
  )

  var screen = touch_screen(opened.0, opened.1)
  screen.turn_to(turned.0, turned.1)
  wait(1s)
  tab = screen.tab
  for target in ["Bounce", "Mend", "Undo", "Pause"] { expect screen.shows(target) }
  expect screen.shows(css("h1, #norbu, #plank-16"))

  // A drag on the deck still tugs it.
  knot = plank_point(tab, 21)
  tab.finger_down(css("#stage"), knot.x, knot.y)
  tab.finger_move(css("#stage"), knot.x, knot.y + 30.0)
  expect tab.count(css(".tug-rope")) == 1
  tab.finger_up()

  screen.swipe_to(css(".counts"))
  screen.swipe_to("Left cable")
  slider = tab.bounding_box("Left cable")
  tab.finger_down("Left cable", 8.0, slider.height / 2.0)
  tab.finger_move("Left cable", slider.width, slider.height / 2.0)
  tab.finger_up()
  screen.tap("Footing")
  screen.tap("Field notes")
  expect screen.shows("Close")
  tab.tap("Close")
  screen.tap("Follow Tashi")
  expect tab.value("Left cable") == "100" and tab.count(css(".legend")) == 1
  expect tab.attribute("Follow Tashi", "aria-pressed") == "true"
  expect tab.count(css("dialog, .plank.out")) == 0
}

fn is_title_clear_of_towers(tab: BrowserTab) -> Bool {
  towers = tab.bounding_boxes(css(".tower"))
  tab.bounding_boxes(css("h1, header p"))
    .all(words => not towers.any(tower => tower.overlaps(words)))
}

test "on a laptop the whole page fits, before and after a card is picked" {
  set_time_limit(120s)
  (width, height) = each((1366, 650), (1536, 730))
  screen = Screen { tab: open_window(width, height), width, height }
  for step in ["Footing", "Follow Dolma", "Whole bridge"] {
    expect screen.shows(css("main, h1, .controls, .yak-card"))
      and is_title_clear_of_towers(screen.tab)
    screen.tab.click(step)
    wait(2s)
  }
}

test "in any window from 320 pixels each way, the buttons show with the deck, and a finger reaches everything" {
  set_time_limit(240s)
  screen = touch_screen(each(320, 480, 704, 1130, 2560), each(320, 420, 640, 900))
  tab = screen.tab
  if tab.is_visible("Whole bridge") { screen.tap("Whole bridge") }
  tab.press("f")
  tab.press("p")
  wait(1500ms)
  expect screen.shows(css(".picture, .scene footer, .actions button, #plank-32"))
  expect is_title_clear_of_towers(tab) and not tab.overflows_horizontally(css("html"))

  for target in ["Left cable", "Right cable", "Footing", "Bells", "Field notes"] {
    screen.swipe_to(target)
  }

  for who in Who.all { screen.swipe_to("Follow {who.title}") }
}

test "however short the window, the title and the hint are clear of the whole bridge's towers" {
  set_time_limit(240s)
  tab = open_window(1280, 800)
  if each(false, true) { slacken_both(tab) }
  wait(2s)
  tab.click("Pause")
  for width in [568, 844, 1024, 1130, 1366, 1920] {
    // The title goes back over the left tower at the third of these.
    for height in [340, 500, width * 3 / 10 + 369, 1000] {
      tab.resize(width, height)
      wait(1s)
      expect is_title_clear_of_towers(tab)
    }
  }
}

test "in a short window, a close-up on the bank has Dolma's hen below the hint" {
  set_time_limit(120s)
  (width, height) = each((1366, 650), (844, 340), (667, 375))
  tab = open_window(width, height)
  tab.click("Pause")
  tab.click("Follow Dolma")
  wait(2s)
  hint = tab.bounding_box(css("header p"))
  expect tab.bounding_box(css("#dolma")).y > hint.y + hint.height + 10.0
}
