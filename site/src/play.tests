import test_tabs { css, wait }
import ./driving { open_page, open_window }
import ./reading { numbers, position }

with test_tabs

test "a page that opens under 700 pixels wide follows Norbu, and one that's narrowed later doesn't" {
  narrow = open_window(699, 800)
  expect narrow.attribute("Follow Norbu", "aria-pressed") == "true"
  expect numbers(narrow, "#stage", "viewBox")[2] < 500.0

  wide = open_window(700, 800)
  for (width, height) in [(700, 800), (390, 660)] {
    wide.resize(width, height)
    wait(2s)
    expect wide.count(css(".yak-card[aria-pressed='true']")) == 0
    expect numbers(wide, "#stage", "viewBox")[2] == 1640.0
  }
}

test "a tab that has been hidden for a minute goes on from where it was" {
  tab = open_page()
  wait(1s)
  before = position(tab, "#momo .trunk")
  tab.hide()
  wait(1m)
  tab.show()
  wait(100ms)
  expect 0.0 < position(tab, "#momo .trunk").distance(before) < 20.0
  expect tab.texts(css(".tally")) == ["0 safe crossings"]
}
