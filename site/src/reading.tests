// Helpers that read the picture back.
import test_tabs { BoundingBox, BrowserTab, css }
import ./geometry { Point }
import ./herd { Who }
import ./stance { Leg }

// The numbers in a path or a transform.
pub fn numbers(tab: BrowserTab, selector: Str, attribute: Str) -> List<F64> {
  text = tab.attribute(css(selector), attribute) else panic("{selector} has no {attribute}")
  var spaced = ""
  for c in text.chars {
    spaced.push_char(if c is '0'..='9' | '.' | '-' { c } else { ' ' })
  }

  spaced.split(' ').list().filter_map(word => word.to_float())
}

pub fn position(tab: BrowserTab, selector: Str) -> Point {
  found = numbers(tab, selector, "transform")
  Point(found[0], found[1])
}

pub fn plank_point(tab: BrowserTab, plank: Int) -> Point { position(tab, "#plank-{plank}") }

pub fn hooves_down(tab: BrowserTab, who: Who) -> List<Point> {
  legs = Leg.all.map(leg => "#{who.name} .{leg.name}.down .hoof")
  legs.filter(hoof => tab.count(css(hoof)) == 1).map(hoof => position(tab, hoof))
}

pub fn middle_of(box: BoundingBox) -> Point {
  Point(box.x + box.width / 2.0, box.y + box.height / 2.0)
}

pub fn plank_with_piece(tab: BrowserTab, who: Who) -> Int {
  id = tab.attribute(css(".lying.coat-{who.name}"), "id") else panic("a piece has an id")
  id.strip_prefix("piece-")?.to_int() else panic("the id names a plank")
}

pub fn planks_with_pieces(tab: BrowserTab) -> List<Int> {
  List.filled_by(64, plank => plank).filter(plank => tab.count(css("#piece-{plank}")) == 1)
}
