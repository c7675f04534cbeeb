// Where the page puts things in windows of different shapes.
import test_tabs { BoundingBox, BrowserTab, becomes_true, css, wait }
import ./driving { open_page, open_window, point_to, slacken_both }
import ./geometry { Point }
import ./herd { Who }
import ./reading { hooves_down, middle_of, plank_point, position }

with test_tabs

type Screen { tab: BrowserTab, width: Int, height: Int }

fn touch_screen(width: Int, height: Int) -> Screen {
  Screen { tab: open_window(width, height, is_touch: true), width, height }
}

fn Screen.turn_to(edit self, width: Int, height: Int) {
  (@width, @height) = (width, height)
  @tab.resize(width, height)
  wait(100ms)
}

fn Screen.holds(self, box: BoundingBox) -> Bool {
  0.0 <= box.x
    and box.x + box.width <= F64(@width)
    and 0.0 <= box.y
    and box.y + box.height <= F64(@height)
}

fn Screen.shows(self, target: Str) -> Bool { @tab.bounding_boxes(target).all(box => @holds(box)) }

// Its points are pixels of the screen.
fn Screen.swipe(self, from: Point, to: Point) {
  scrolled = -@tab.bounding_box(css("main")).y
  @tab.finger_down(css("main"), from.x, from.y + scrolled)
  @tab.finger_move(css("main"), to.x, to.y + scrolled)
  expect @tab.count(css(".tug-rope")) == 0
  @tab.finger_up()
}

// A test's own steps would scroll to their target, as no finger can, so this swipes to it first.
fn Screen.swipe_to(self, target: Str) {
  (width, height) = (F64(@width), F64(@height))
  for _ in 0..16 {
    box = @tab.bounding_box(target)
    if @holds(box) { return }
    if box.y + box.height > height {
      @swipe(Point(6.0, height - 30.0), Point(6.0, height - 130.0))
    } else {
      from = Point(width - 20.0, middle_of(box).y)
      @swipe(from, from.minus(Point(min(box.x + box.width + 20.0 - width, width - 40.0), 0.0)))
    }
  }

  expect @shows(target)
}

fn Screen.tap(self, target: Str) {
  @swipe_to(target)
  @tab.tap(target)
}

test "a phone on its side shows the deck and the four buttons, and a finger can get to the rest" {
  set_time_limit(240s)
  (opened, turned) = each(
    ((844, 340), (844, 340)),
    ((667, 375), (667, 375)),
    ((390, 660), (844, 340)),
    ((568, 320), (568, 320)),
  )

  var screen = touch_screen(opened.0, opened.1)
  screen.turn_to(turned.0, turned.1)
  wait(1s)
  tab = screen.tab
  for target in ["Bounce", "Mend", "Undo", "Pause"] { expect screen.shows(target) }
  expect screen.shows(css("h1, #norbu, #plank-16"))

  // A drag on the deck still tugs it.
  knot = plank_point(tab, 21)
  tab.finger_down(css("#stage"), knot.x, knot.y)
  tab.finger_move(css("#stage"), knot.x, knot.y + 30.0)
  expect tab.count(css(".tug-rope")) == 1
  tab.finger_up()

  screen.swipe_to(css(".counts"))
  screen.swipe_to("Left cable")
  slider = tab.bounding_box("Left cable")
  tab.finger_down("Left cable", 8.0, slider.height / 2.0)
  tab.finger_move("Left cable", slider.width, slider.height / 2.0)
  tab.finger_up()
  screen.tap("Footing")
  screen.tap("Field notes")
  expect screen.shows("Close")
  tab.tap("Close")
  screen.tap("Follow Tashi")
  expect tab.value("Left cable") == "100" and tab.count(css(".legend")) == 1
  expect tab.attribute("Follow Tashi", "aria-pressed") == "true"
  expect tab.count(css("dialog, .plank.out")) == 0
}

test "on a phone, Bounce, Mend, Undo and Pause or Resume are in one row" {
  set_time_limit(120s)
  is_touch = each(false, true)
  tab = open_window(each(390, 360, 320), 660, is_touch: is_touch)
  for last in ["Pause", "Resume"] {
    row = tab.bounding_box("Bounce").y
    expect ["Mend", "Undo", last].map(label => tab.bounding_box(label).y) == [row, row, row]
    expect not tab.overflows_horizontally(css("html, .controls button"))
    tab.click(last)
  }
}

fn is_title_clear_of_towers(tab: BrowserTab) -> Bool {
  towers = tab.bounding_boxes(css(".tower"))
  tab.bounding_boxes(css("h1, header p"))
    .all(words => not towers.any(tower => tower.overlaps(words)))
}

test "on a laptop the whole page fits, before and after a card is picked" {
  set_time_limit(120s)
  (width, height) = each((1366, 650), (1536, 730))
  screen = Screen { tab: open_window(width, height), width, height }
  for step in ["Footing", "Follow Dolma", "Whole bridge"] {
    expect screen.shows(css("main, h1, .controls, .yak-card"))
      and is_title_clear_of_towers(screen.tab)
    screen.tab.click(step)
    wait(2s)
  }
}

test "in any window from 320 pixels each way, the buttons show with the deck, and a finger reaches everything" {
  set_time_limit(240s)
  screen = touch_screen(each(320, 480, 704, 1130, 2560), each(320, 420, 640, 900))
  tab = screen.tab
  if tab.is_visible("Whole bridge") { screen.tap("Whole bridge") }
  tab.press("f")
  tab.press("p")
  wait(1500ms)
  expect screen.shows(css(".picture, .scene footer, .actions button, #plank-32"))
  expect is_title_clear_of_towers(tab) and not tab.overflows_horizontally(css("html"))

  for target in ["Left cable", "Right cable", "Footing", "Bells", "Field notes"] {
    screen.swipe_to(target)
  }

  for who in Who.all { screen.swipe_to("Follow {who.title}") }
}

test "however short the window, the title and the hint are clear of the whole bridge's towers" {
  set_time_limit(240s)
  tab = open_window(1280, 800)
  if each(false, true) { slacken_both(tab) }
  wait(2s)
  tab.click("Pause")
  for width in [568, 844, 1024, 1130, 1366, 1920] {
    // The title goes back over the left tower at the third of these.
    for height in [340, 500, width * 3 / 10 + 369, 1000] {
      tab.resize(width, height)
      wait(1s)
      expect is_title_clear_of_towers(tab)
    }
  }
}

test "in a short window, a close-up on the bank has Dolma's hen below the hint" {
  set_time_limit(120s)
  (width, height) = each((1366, 650), (844, 340), (667, 375))
  tab = open_window(width, height)
  tab.click("Pause")
  tab.click("Follow Dolma")
  wait(2s)
  hint = tab.bounding_box(css("header p"))
  expect tab.bounding_box(css("#dolma")).y > hint.y + hint.height + 10.0
}

test "close up at the left bank, the mist hides the tower from the title down to the hint" {
  set_time_limit(120s)
  tab = open_page()
  (width, height) = each((1280, 800), (844, 390))
  tab.resize(width, height)
  tab.click("Follow Tashi")
  wait(2s)
  (tower, hint) = (tab.bounding_boxes(css(".tower"))[0], tab.bounding_box(css("header p")))
  expect tower.x > 0.0 and tower.y < hint.y

  // Only the last 34 pixels of the mist let anything through.
  mist = tab.bounding_box(css(".close-up > header"))
  expect mist.width == F64(width) and mist.y == tab.bounding_box(css("#stage")).y
  expect mist.y + mist.height - 34.0 > hint.y + hint.height

  tab.click("Whole bridge")
  expect tab.count(css(".close-up")) == 1
  wait(2s)
  expect tab.count(css(".close-up")) == 0
}

test "close up, Dolma's and Norbu's bubbles are whole, over their yaks and below the hint" {
  set_time_limit(120s)
  tab = open_page()
  (width, height) = each((1280, 800), (844, 390))
  tab.resize(width, height)
  tab.click("Follow Dolma")

  // The bounce is in the middle of the picture, and only reaches her once the camera has.
  wait(2s)
  tab.click("Bounce")
  hint = tab.bounding_box(css("header p"))
  var seen = Set<Who>()
  for _ in 0..15 {
    wait(200ms)
    for who in [Who.dolma, :norbu] {
      if tab.count(css(".bubbles #bubble-{who.name}")) == 0 { continue }
      seen.add(who)
      bubble = tab.bounding_box(css("#bubble-{who.name}"))
      yak = tab.bounding_box(css("#{who.name} .fur"))
      expect hint.y + hint.height < bubble.y and bubble.y + bubble.height < yak.y + 10.0
      expect 0.0 < bubble.x and bubble.x + bubble.width < F64(width)
      expect yak.x < bubble.x + bubble.width / 2.0 < yak.x + yak.width
    }
  }

  expect seen.size == 2
}

test "a bubble with room above it is where the stage would draw it, and a drag goes through it" {
  tab = open_page()
  tab.click("Bounce")
  wait(1s)
  tab.click("Pause")
  (stage, bubble) = (tab.bounding_box(css("#stage")), tab.bounding_box(css("#bubble-momo")))
  pixels = stage.width / 1640.0
  tip = position(tab, "#momo .trunk").plus(Point(12.0, -69.0))
  expect bubble.width.is_near(96.0 * pixels, 1.0)
  expect (bubble.x + bubble.width / 2.0).is_near((tip.x + 180.0) * pixels, 1.0)
  expect (bubble.y + bubble.height).is_near(stage.height / 2.0 + (tip.y + 60.0) * pixels, 1.0)

  point_to(tab, tip.minus(Point(0.0, 20.0)))
  tab.pointer_down()
  point_to(tab, tip.plus(Point(0.0, 40.0)))
  expect tab.count(css(".tug-rope")) == 1
}

test "as he crosses a slack bridge, Norbu's hooves and dots are clear of the legend and the counts" {
  set_time_limit(240s)
  (width, height) = each((390, 660), (1280, 800))
  tab = open_window(width, height)
  if width > 700 { tab.click("Follow Norbu") }
  slacken_both(tab)
  tab.click("Footing")
  var dots_seen = 0
  for _ in 0..40 {
    wait(700ms)
    (stage, hint) = (tab.bounding_box(css("#stage")), tab.bounding_box(css("header p")))
    footer = tab.bounding_box(css(".scene footer"))
    if width < 700 { expect footer.y >= stage.y + stage.height }
    for part in tab.bounding_boxes(css("#norbu .hoof, .options.coat-norbu circle")) {
      expect hint.y + hint.height < part.y and part.y + part.height < footer.y
    }

    dots_seen += tab.count(css(".options.coat-norbu circle"))
  }

  expect position(tab, "#norbu .trunk").x > 800.0
  expect dots_seen > 50 and tab.count(css("footer .legend, footer .counts")) == 2

  // The strip's room comes out of the picture, so the controls aren't pushed down.
  if width < 700 { expect tab.bounding_box(css(".panel")).y == 384.0 }
  expect not tab.overflows_horizontally(css("html"))
}

test "in a narrow window that's wider than a phone, the strip takes no height from the picture" {
  tab = open_page()
  tab.resize(600, 660)
  tab.click("Footing")
  stage = tab.bounding_box(css("#stage"))
  expect stage.height >= 384.0 and tab.bounding_box(css(".legend")).y >= stage.y + stage.height
}

// Each part is between the hint and the picture's lower edge, with nothing of the footer's over it.
fn expect_in_plain_view(tab: BrowserTab, selector: Str) {
  (picture, hint) = (tab.bounding_box(css(".picture")), tab.bounding_box(css("header p")))
  covers = tab.bounding_boxes(css(".scene footer p, .scene footer button"))
  for part in tab.bounding_boxes(css(selector)) {
    expect hint.y + hint.height < part.y and part.y + part.height < picture.y + picture.height
    expect not covers.any(cover => cover.overlaps(part))
  }
}

test "in a wider window, the dots on a fully slack bridge are whole and uncovered" {
  set_time_limit(240s)
  (width, height, is_close) =
    each((768, 650, true), (1024, 700, true), (1920, 860, false), (1366, 650, false))
  tab = open_window(width, height)
  if is_close { tab.click("Follow Norbu") }
  slacken_both(tab)
  tab.click("Footing")
  wait(8s)
  dots = if is_close { ".options.coat-norbu circle" } else { ".options circle" }
  var times_seen = 0
  for _ in 0..40 {
    wait(500ms)
    if tab.count(css(dots)) == 0 { continue }
    expect_in_plain_view(tab, dots)
    times_seen += 1
  }

  expect times_seen > 20
}

test "in any shape of window, a deck at its lowest is in plain view with its dots, near or far" {
  set_time_limit(240s)
  is_close = each(false, true)
  tab = open_page()
  if is_close { tab.click("Follow Norbu") }
  slacken_both(tab)
  tab.click("Footing")
  wait(8s)
  expect becomes_true(20s, () => hooves_down(tab, :norbu).any(hoof => hoof.y > 170.0))
  tab.click("Pause")
  for width in [320, 568, 704, 844, 1130, 1536, 2560] {
    for height in [320, 500, 650, 900] {
      if width > 4 * height { continue }
      tab.resize(width, height)
      wait(1s)
      expect_in_plain_view(
        tab,
        if is_close {
          "#norbu .hoof, .options.coat-norbu circle"
        } else {
          ".plank, .options circle"
        },
      )
    }
  }
}
