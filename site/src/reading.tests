// Helpers that read the picture back.
import test_tabs { BrowserTab, css, open_tab }
import ./geometry { Point }

// Ten frames a second is the slowest rate at which the world keeps up with the clock.
pub fn open_page() -> BrowserTab {
  tab = open_tab("/")
  tab.set_frame_rate(10)
  tab
}

// The numbers in a path or a transform.
pub fn numbers(tab: BrowserTab, selector: Str, attribute: Str) -> List<F64> {
  text = tab.attribute(css(selector), attribute) else panic("{selector} has no {attribute}")
  var spaced = ""
  for c in text.chars {
    spaced.push_char(if c is '0'..='9' | '.' | '-' { c } else { ' ' })
  }

  spaced.split(' ').list().filter_map(word => word.to_float())
}

pub fn plank_point(tab: BrowserTab, plank: Int) -> Point {
  found = numbers(tab, "#plank-{plank}", "transform")
  Point(found[0], found[1])
}
