// Helpers that open the page and play with it.
import test_tabs { BrowserTab, becomes_true, css, open_blank_tab, open_tab, wait }
import ./geometry { Point }

// Ten frames a second is the slowest rate at which the world keeps up with the clock.
pub fn open_page() -> BrowserTab {
  tab = open_tab("/")
  tab.set_frame_rate(10)
  tab
}

pub fn open_window(width: Int, height: Int, is_touch: Bool = false) -> BrowserTab {
  tab = open_blank_tab()
  if is_touch { tab.add_touch_screen() }
  tab.resize(width, height)
  tab.visit("/")
  tab.set_frame_rate(10)
  tab
}

pub fn slacken_both(tab: BrowserTab) {
  for cable in ["Left cable", "Right cable"] { tab.type(cable, "100") }
}

pub fn point_to(tab: BrowserTab, point: Point) { tab.point_at(css("#stage"), point.x, point.y) }

pub fn click_at(tab: BrowserTab, point: Point) {
  point_to(tab, point)
  tab.pointer_down()
  tab.pointer_up()
}

// These two take a pixel of a page that hasn't been scrolled.
pub fn point_to_pixel(tab: BrowserTab, pixel: Point) { tab.point_at(css("main"), pixel.x, pixel.y) }

pub fn click_pixel(tab: BrowserTab, pixel: Point) {
  point_to_pixel(tab, pixel)
  tab.pointer_down()
  tab.pointer_up()
}

// Moves a fresh marker to a plank with the arrow keys. It first appears at 32.
pub fn pick(tab: BrowserTab, plank: Int) {
  tab.focus(css("#stage"))
  for _ in 0..=(plank - 32).abs() {
    tab.press(if plank < 32 { "left" } else { "right" })
  }
}

// Bounces the bridge as Norbu reaches the middle, and returns as his salt bag leaves him.
pub fn throw_salt() -> BrowserTab {
  tab = open_page()
  wait(11s)
  tab.click("Bounce")
  expect becomes_true(1s, () => tab.count(css(".flying.coat-norbu")) == 1)
  tab
}

// The same, but it returns as the bag settles.
pub fn spill_salt() -> BrowserTab {
  tab = throw_salt()
  expect becomes_true(1s, () => tab.count(css(".lying.coat-norbu")) == 1)
  tab
}
