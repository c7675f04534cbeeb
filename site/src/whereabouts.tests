import test_tabs { becomes_true, css, wait }
import ./driving { click_at, open_window }
import ./geometry { Point }
import ./herd { Who }
import ./reading { numbers, plank_point, position }

with test_tabs

test "while Norbu queues out of a phone's close-up, the page says so, clear of the deck and the title" {
  set_time_limit(240s)
  tab = open_window(390, 660)

  // Only the right end of the third plank is in the picture.
  for plank in [2, 3, 4] { click_at(tab, plank_point(tab, plank).plus(Point(8.0, 0.0))) }
  expect tab.count(css(".plank.out")) == 3 and tab.count(css(".whereabouts")) == 0
  wait(1m)
  expect numbers(tab, "#stage", "viewBox")[0] == -180.0
  expect tab.texts(css(".whereabouts")) == ["Norbu is out of sight on the near bank."]
  line = tab.bounding_box(css(".whereabouts"))
  expect line.x >= 0.0 and line.x + line.width <= 390.0 and 0.0 < line.y < 300.0
  expect not tab.bounding_boxes(css("h1, header p, .board")).any(box => box.overlaps(line))

  if each(true, false) {
    tab.click("Whole bridge")
    expect tab.count(css(".whereabouts")) == 0
  } else {
    tab.click("Mend")
    expect becomes_true(1m, () => tab.count(css(".whereabouts")) == 0)
    norbu = tab.bounding_box(css("#norbu"))
    expect 0.0 < norbu.x + norbu.width < 20.0
  }
}

test "all the way round, there's a line just when the followed yak is wholly out of the picture" {
  set_time_limit(240s)
  (who, width, height) = each((Who.pema, 1280, 800), (:momo, 390, 660))
  tab = open_window(width, height)
  tab.click("Follow {who.title}")
  var places = List<Text>()
  for _ in 0..160 {
    parts = tab.bounding_boxes(css("#{who.name} :is(path, rect)"))
    inside =
      parts.map(box => min(box.x + box.width, F64(width) - box.x)).max() else panic("it's drawn")
    x = position(tab, "#{who.name} .trunk").x
    place = if x < 0.0 { "near bank" } else if x > 1280.0 { "far bank" } else { "bridge" }

    // The box round a part that's turned is a little bigger than the part.
    if inside > 12.0 { expect tab.count(css(".whereabouts")) == 0 }
    if inside < 0.0 {
      expect tab.texts(css(".whereabouts")) == ["{who.title} is out of sight on the {place}."]
      if places.last() != place { places.push(place) }
    }

    if places.has("near bank") and inside > 12.0 { break }
    wait(300ms)
  }

  expect places.has("far bank") and places.last() == "near bank"
}
