import test_tabs { becomes_true, css, wait }
import ./driving { open_page, point_to }
import ./geometry { Point }
import ./herd { Who }
import ./reading { hooves_down, plank_point, position }

with test_tabs

test "the page opens on a whole bridge, which dips as the caravan moves along" {
  tab = open_page()
  expect tab.count(css(".plank")) == 64 and tab.count(css(".plank.out")) == 0
  before = plank_point(tab, 60)
  expect before.x == 1210.0
  wait(5s)
  expect plank_point(tab, 60).y > before.y + 3.0
}

test "each yak is drawn with three or four hooves on planks" {
  tab = open_page()
  for _ in 0..8 {
    wait(300ms)
    for who in [Who.pema, :momo, :norbu] {
      hooves = hooves_down(tab, who)
      expect hooves.size >= 3 and tab.count(css("#{who.name} .leg")) == 4
      for hoof in hooves {
        expect hoof.distance(plank_point(tab, (hoof.x / 20.0).to_int_clamped())) < 5.0
      }
    }
  }
}

test "a crossing is counted once all four hooves are on the far bank" {
  tab = open_page()
  expect tab.texts(css(".tally")) == ["0 safe crossings"]
  expect becomes_true(12s, () => tab.texts(css(".tally")) == ["1 safe crossing"])
  expect hooves_down(tab, :pema).all(hoof => hoof.x > 1280.0)
  expect hooves_down(tab, :pema).any(hoof => hoof.x < 1340.0)
}

test "a load is delivered as its crossing is counted" {
  tab = open_page()
  expect Who.all.map(who => tab.count(css("#{who.name} .goods"))) == [3, 3, 3, 3, 3]
  expect tab.texts(css(".carries")) == [
    "Carries 3 tea bricks",
    "Carries 3 marigold bunches",
    "Carries 3 salt bags",
    "Carries 3 eggs",
    "Carries 3 pots",
  ]
  expect tab.texts(css(".pieces")) == ["0 delivered, 0 lost"]
  expect becomes_true(12s, () => tab.texts(css(".tally")) == ["1 safe crossing"])
  expect tab.texts(css(".pieces")) == ["3 delivered, 0 lost"]
    and tab.count(css("#pema .goods")) == 0
  expect tab.texts(css("#about-pema .carries")) == ["Carries 0 tea bricks"]
}

test "a yak at a wide gap is shown waiting for four seconds, and then backing up" {
  set_time_limit(120s)
  tab = open_page()
  tab.focus(css("#stage"))
  for _ in 0..4 { tab.press("right") }
  for _ in 0..2 {
    tab.press("right")
    tab.press("enter")
  }

  expect tab.count(css(".plank.out")) == 2
  expect becomes_true(9s, () => tab.texts(css("#bubble-momo")) == ["Waiting"])
  wait(3700ms)
  expect tab.texts(css("#bubble-momo")) == ["Waiting"]
  wait(500ms)
  expect tab.texts(css("#bubble-momo")) == ["Backing up"]
}

test "no run of presses breaks the page" {
  set_time_limit(120s)
  tab = open_page()
  tab.run_random_steps(30)
  for who in Who.all { expect hooves_down(tab, who).size >= 3 }
}

test "close up at the left bank, the mist hides the tower from the title down to the hint" {
  set_time_limit(120s)
  tab = open_page()
  (width, height) = each((1280, 800), (844, 390))
  tab.resize(width, height)
  tab.click("Follow Tashi")
  wait(2s)
  (tower, hint) = (tab.bounding_boxes(css(".tower"))[0], tab.bounding_box(css("header p")))
  expect tower.x > 0.0 and tower.y < hint.y

  // Only the last 34 pixels of the mist let anything through.
  mist = tab.bounding_box(css(".close-up > header"))
  expect mist.width == F64(width) and mist.y == tab.bounding_box(css("#stage")).y
  expect mist.y + mist.height - 34.0 > hint.y + hint.height

  tab.click("Whole bridge")
  expect tab.count(css(".close-up")) == 1
  wait(2s)
  expect tab.count(css(".close-up")) == 0
}

test "close up, Dolma's and Norbu's bubbles are whole, over their yaks and below the hint" {
  set_time_limit(120s)
  tab = open_page()
  (width, height) = each((1280, 800), (844, 390))
  tab.resize(width, height)
  tab.click("Follow Dolma")

  // The bounce is in the middle of the picture, and only reaches her once the camera has.
  wait(2s)
  tab.click("Bounce")
  hint = tab.bounding_box(css("header p"))
  var seen = Set<Who>()
  for _ in 0..15 {
    wait(200ms)
    for who in [Who.dolma, :norbu] {
      if tab.count(css(".bubbles #bubble-{who.name}")) == 0 { continue }
      seen.add(who)
      bubble = tab.bounding_box(css("#bubble-{who.name}"))
      yak = tab.bounding_box(css("#{who.name} .fur"))
      expect hint.y + hint.height < bubble.y and bubble.y + bubble.height < yak.y + 10.0
      expect 0.0 < bubble.x and bubble.x + bubble.width < F64(width)
      expect yak.x < bubble.x + bubble.width / 2.0 < yak.x + yak.width
    }
  }

  expect seen.size == 2
}

test "a bubble with room above it is where the stage would draw it, and a drag goes through it" {
  tab = open_page()
  tab.click("Bounce")
  wait(1s)
  tab.click("Pause")
  (stage, bubble) = (tab.bounding_box(css("#stage")), tab.bounding_box(css("#bubble-momo")))
  pixels = stage.width / 1640.0
  tip = position(tab, "#momo .trunk").plus(Point(12.0, -69.0))
  expect bubble.width.is_near(96.0 * pixels, 1.0)
  expect (bubble.x + bubble.width / 2.0).is_near((tip.x + 180.0) * pixels, 1.0)
  expect (bubble.y + bubble.height).is_near(stage.height / 2.0 + (tip.y + 60.0) * pixels, 1.0)

  point_to(tab, tip.minus(Point(0.0, 20.0)))
  tab.pointer_down()
  point_to(tab, tip.plus(Point(0.0, 40.0)))
  expect tab.count(css(".tug-rope")) == 1
}
