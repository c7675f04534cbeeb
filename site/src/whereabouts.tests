import test_tabs { becomes_true, css, wait }
import ./geometry { Point }
import ./reading { click_at, numbers, open_window, plank_point }

with test_tabs

test "while Norbu queues out of a phone's close-up, the page says so, clear of the deck and the title" {
  set_time_limit(240s)
  tab = open_window(390, 660)

  // Only the right end of the third plank is in the picture.
  for plank in [2, 3, 4] { click_at(tab, plank_point(tab, plank).plus(Point(8.0, 0.0))) }
  expect tab.count(css(".plank.out")) == 3 and tab.count(css(".whereabouts")) == 0
  wait(1m)
  expect numbers(tab, "#stage", "viewBox")[0] == -180.0
  expect tab.texts(css(".whereabouts")) == ["Norbu is out of sight on the near bank."]
  line = tab.bounding_box(css(".whereabouts"))
  expect line.x >= 0.0 and line.x + line.width <= 390.0 and 0.0 < line.y < 300.0
  expect not tab.bounding_boxes(css("h1, header p, .board")).any(box => box.overlaps(line))

  if each(true, false) {
    tab.click("Whole bridge")
    expect tab.count(css(".whereabouts")) == 0
  } else {
    tab.click("Mend")
    expect becomes_true(1m, () => tab.count(css(".whereabouts")) == 0)
    norbu = tab.bounding_box(css("#norbu"))
    expect 0.0 < norbu.x + norbu.width < 20.0
  }
}
