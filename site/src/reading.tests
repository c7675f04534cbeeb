// Helpers that read the picture back.
import test_tabs { BoundingBox, BrowserTab, becomes_true, css, open_blank_tab, open_tab, wait }
import ./herd { Who }
import ./stance { Leg }
import ./geometry { Point }

// Ten frames a second is the slowest rate at which the world keeps up with the clock.
pub fn open_page() -> BrowserTab {
  tab = open_tab("/")
  tab.set_frame_rate(10)
  tab
}

pub fn open_window(width: Int, height: Int, is_touch: Bool = false) -> BrowserTab {
  tab = open_blank_tab()
  if is_touch { tab.add_touch_screen() }
  tab.resize(width, height)
  tab.visit("/")
  tab.set_frame_rate(10)
  tab
}

pub fn slacken_both(tab: BrowserTab) {
  for cable in ["Left cable", "Right cable"] { tab.type(cable, "100") }
}

// The numbers in a path or a transform.
pub fn numbers(tab: BrowserTab, selector: Str, attribute: Str) -> List<F64> {
  text = tab.attribute(css(selector), attribute) else panic("{selector} has no {attribute}")
  var spaced = ""
  for c in text.chars {
    spaced.push_char(if c is '0'..='9' | '.' | '-' { c } else { ' ' })
  }

  spaced.split(' ').list().filter_map(word => word.to_float())
}

pub fn position(tab: BrowserTab, selector: Str) -> Point {
  found = numbers(tab, selector, "transform")
  Point(found[0], found[1])
}

pub fn plank_point(tab: BrowserTab, plank: Int) -> Point { position(tab, "#plank-{plank}") }

pub fn hooves_down(tab: BrowserTab, who: Who) -> List<Point> {
  legs = Leg.all.map(leg => "#{who.name} .{leg.name}.down .hoof")
  legs.filter(hoof => tab.count(css(hoof)) == 1).map(hoof => position(tab, hoof))
}

pub fn point_to(tab: BrowserTab, point: Point) { tab.point_at(css("#stage"), point.x, point.y) }

pub fn click_at(tab: BrowserTab, point: Point) {
  point_to(tab, point)
  tab.pointer_down()
  tab.pointer_up()
}

pub fn middle_of(box: BoundingBox) -> Point {
  Point(box.x + box.width / 2.0, box.y + box.height / 2.0)
}

// These two take a pixel of a page that hasn't been scrolled.
pub fn point_to_pixel(tab: BrowserTab, pixel: Point) { tab.point_at(css("main"), pixel.x, pixel.y) }

pub fn click_pixel(tab: BrowserTab, pixel: Point) {
  point_to_pixel(tab, pixel)
  tab.pointer_down()
  tab.pointer_up()
}

// Moves a fresh marker to a plank with the arrow keys. It first appears at 32.
pub fn pick(tab: BrowserTab, plank: Int) {
  tab.focus(css("#stage"))
  for _ in 0..=(plank - 32).abs() {
    tab.press(if plank < 32 { "left" } else { "right" })
  }
}

// Bounces the bridge as Norbu reaches the middle, and returns as his salt bag settles.
pub fn spill_salt() -> BrowserTab {
  tab = open_page()
  wait(11s)
  tab.click("Bounce")
  expect becomes_true(2s, () => tab.count(css(".lying.coat-norbu")) == 1)
  tab
}

pub fn plank_with_piece(tab: BrowserTab, who: Who) -> Int {
  id = tab.attribute(css(".lying.coat-{who.name}"), "id") else panic("a piece has an id")
  id.strip_prefix("piece-")?.to_int() else panic("the id names a plank")
}
