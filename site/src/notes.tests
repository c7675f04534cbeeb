import test_tabs { css, role, wait }
import ./reading { open_page }

with test_tabs

test "the notes start blank, and remember who was first to brace" {
  tab = open_page()
  wait(1s)
  expect tab.texts(css(".seen-count")) == ["0/6"]
  tab.press("b")
  wait(500ms)
  expect tab.texts(css(".seen-count")) == ["1/6"]
  wait(2s)
  tab.press("?")
  expect tab.is_visible("Momo braced first.") and tab.is_visible("Keep a yak waiting at that gap.")
  tab.press("escape")
  expect not tab.is_visible(role(:dialog))
}

test "following the hints completes the notes" {
  set_time_limit(120s)
  tab = open_page()

  // This leaves a gap of two planks ahead of Norbu, who stretches over it, and another ahead of
  // Momo.
  tab.focus(css("#stage"))
  for (key, times) in [("left", 12), ("right", 1), ("right", 19), ("right", 1)] {
    for _ in 0..times { tab.press(key) }
    tab.press("enter")
  }

  wait(12s)
  expect tab.texts(css(".seen-count")) == ["3/6"]
  tab.type("Left cable", "100")
  wait(6s)
  for _ in 0..4 {
    tab.press("b")
    wait(1s)
  }

  expect tab.texts(css(".seen-count")) == ["6/6"]
  tab.click("Field notes")
  expect tab.is_visible("Momo backed up first.")
}

test "the notes say what a card's gauge means" {
  tab = open_page()
  tab.press("?")
  expect tab.has_text(role(:dialog), "Past the mark")
}

test "every tooltip is on a button, where the keyboard finds it, or is repeated in the notes" {
  tab = open_page()
  tab.press("?")
  tip = tab.attribute(css("#about-pema .gauge"), "data-tip") else panic("a gauge has a tip")
  expect tab.count(css("[data-tip]:not(button)")) == tab.count(css(".gauge"))
  expect tab.has_text(role(:dialog), tip)
}
