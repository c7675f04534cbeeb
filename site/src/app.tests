import test_tabs { css, wait }
import ./reading { open_page, plank_point }

with test_tabs

test "the page opens on a whole bridge, which dips as the caravan moves along" {
  tab = open_page()
  expect tab.count(css(".plank")) == 64 and tab.count(css(".plank.out")) == 0
  before = plank_point(tab, 60)
  expect before.x == 1210.0
  wait(5s)
  expect plank_point(tab, 60).y > before.y + 3.0
}
