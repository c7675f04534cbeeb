import test_tabs { css, role, wait }
import ./driving { click_at, open_page, spill_salt }
import ./reading { planks_with_pieces, position }

with test_tabs

test "the notes start blank, and remember who was first to brace" {
  tab = open_page()
  wait(1s)
  expect tab.texts(css(".seen-count")) == ["0/8"]
  tab.press("b")
  wait(500ms)
  expect tab.texts(css(".seen-count")) == ["1/8"]
  wait(2s)
  tab.press("?")
  expect tab.is_visible("Momo braced first.") and tab.is_visible("Keep a yak waiting at that gap.")
  tab.press("escape")
  expect not tab.is_visible(role(:dialog))
}

test "following the hints completes the notes" {
  set_time_limit(120s)
  tab = open_page()

  // This leaves a gap of two planks ahead of Norbu, who stretches over it, and another ahead of
  // Momo.
  tab.focus(css("#stage"))
  for (key, times) in [("left", 12), ("right", 1), ("right", 19), ("right", 1)] {
    for _ in 0..times { tab.press(key) }
    tab.press("enter")
  }

  wait(12s)
  expect tab.texts(css(".seen-count")) == ["3/8"]
  tab.type("Left cable", "100")
  wait(6s)
  for _ in 0..4 {
    tab.press("b")
    wait(1s)
  }

  expect tab.texts(css(".seen-count")) == ["7/8"]
  tab.click("Pause")
  plank = planks_with_pieces(tab).first() else panic("a piece is lying")
  click_at(tab, position(tab, "#piece-{plank}"))
  expect tab.texts(css(".seen-count")) == ["8/8"]
  expect tab.is_visible("Your field notes are complete. The yaks forgive you.")
  tab.click("Field notes")
  expect tab.is_visible("Momo backed up first.")
}

test "the notes give a hint for a spill and a rescue, and then say whose piece it was" {
  set_time_limit(120s)
  untouched = open_page()
  untouched.press("?")
  expect untouched.is_visible("Bounce right under a walking yak.")
  untouched.close()

  tab = spill_salt()
  tab.press("?")
  expect tab.is_visible("Norbu spilled first.")
  expect tab.is_visible("Tap a spilled piece before it rolls off.")
  tab.press("escape")
  tab.click("Mend")
  tab.press("?")
  expect tab.is_visible("Norbu had a piece rescued first.")
}

test "the notes say what a card's gauge means" {
  tab = open_page()
  tab.press("?")
  expect tab.has_text(role(:dialog), "Past the mark")
}

test "every tooltip is on a button, where the keyboard finds it, or is repeated in the notes" {
  tab = open_page()
  tab.press("?")
  tip = tab.attribute(css("#about-pema .gauge"), "data-tip") else panic("a gauge has a tip")
  expect tab.count(css("[data-tip]:not(button)")) == tab.count(css(".gauge"))
  expect tab.has_text(role(:dialog), tip)
}
