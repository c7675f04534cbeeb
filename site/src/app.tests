import test_tabs { becomes_true, css, wait }
import ./driving { open_page }
import ./herd { Who }
import ./reading { hooves_down, plank_point }

with test_tabs

test "the page opens on a whole bridge, which dips as the caravan moves along" {
  tab = open_page()
  expect tab.count(css(".plank")) == 64 and tab.count(css(".plank.out")) == 0
  before = plank_point(tab, 60)
  expect before.x == 1210.0
  wait(5s)
  expect plank_point(tab, 60).y > before.y + 3.0
}

test "each yak is drawn with three or four hooves on planks" {
  tab = open_page()
  for _ in 0..8 {
    wait(300ms)
    for who in [Who.pema, :momo, :norbu] {
      hooves = hooves_down(tab, who)
      expect hooves.size >= 3 and tab.count(css("#{who.name} .leg")) == 4
      for hoof in hooves {
        expect hoof.distance(plank_point(tab, (hoof.x / 20.0).to_int_clamped())) < 5.0
      }
    }
  }
}

test "a crossing is counted once all four hooves are on the far bank" {
  tab = open_page()
  expect tab.texts(css(".tally")) == ["0 safe crossings"]
  expect becomes_true(12s, () => tab.texts(css(".tally")) == ["1 safe crossing"])
  expect hooves_down(tab, :pema).all(hoof => hoof.x > 1280.0)
  expect hooves_down(tab, :pema).any(hoof => hoof.x < 1340.0)
}

test "a load is delivered as its crossing is counted" {
  tab = open_page()
  expect Who.all.map(who => tab.count(css("#{who.name} .goods"))) == [3, 3, 3, 3, 3]
  expect tab.texts(css(".carries")) == [
    "Carries 3 tea bricks",
    "Carries 3 marigold bunches",
    "Carries 3 salt bags",
    "Carries 3 eggs",
    "Carries 3 pots",
  ]
  expect tab.texts(css(".pieces")) == ["0 delivered, 0 lost"]
  expect becomes_true(12s, () => tab.texts(css(".tally")) == ["1 safe crossing"])
  expect tab.texts(css(".pieces")) == ["3 delivered, 0 lost"]
    and tab.count(css("#pema .goods")) == 0
  expect tab.texts(css("#about-pema .carries")) == ["Carries 0 tea bricks"]
}

test "a yak at a wide gap is shown waiting for four seconds, and then backing up" {
  set_time_limit(120s)
  tab = open_page()
  tab.focus(css("#stage"))
  for _ in 0..4 { tab.press("right") }
  for _ in 0..2 {
    tab.press("right")
    tab.press("enter")
  }

  expect tab.count(css(".plank.out")) == 2
  expect becomes_true(9s, () => tab.texts(css("#bubble-momo")) == ["Waiting"])
  wait(3700ms)
  expect tab.texts(css("#bubble-momo")) == ["Waiting"]
  wait(500ms)
  expect tab.texts(css("#bubble-momo")) == ["Backing up"]
}

test "no run of presses breaks the page" {
  set_time_limit(120s)
  tab = open_page()
  tab.run_random_steps(30)
  for who in Who.all { expect hooves_down(tab, who).size >= 3 }
}
