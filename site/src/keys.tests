import test_tabs { css }
import ./driving { click_at, open_page }
import ./reading { plank_point }

with test_tabs

test "P pauses and resumes, and neither a click on a plank nor M ends the pause" {
  tab = open_page()
  tab.press("p")
  expect tab.is_visible("Resume")
  click_at(tab, plank_point(tab, 41))
  expect tab.attribute(css(".plank.out"), "id") == "plank-41" and tab.is_visible("Resume")
  tab.press("m")
  expect tab.count(css(".plank.out")) == 0 and tab.is_visible("Resume")
  tab.press("p")
  expect tab.is_visible("Pause") and not tab.is_visible("Resume")
}

test "a held P or Enter acts once, and Enter with no marker only shows one" {
  tab = open_page()
  tab.key_down("p")
  for _ in 0..3 { tab.key_repeat("p") }
  tab.key_up("p")
  expect tab.is_visible("Resume")

  tab.focus(css("#stage"))
  expect tab.count(css(".marker")) == 0
  tab.press("enter")
  expect tab.count(css(".plank.out")) == 0 and tab.is_visible("Plank 33: Lift out")

  for _ in 0..9 { tab.press("right") }
  tab.key_down("enter")
  tab.key_repeat("enter")
  tab.key_up("enter")
  expect tab.attribute(css(".plank.out"), "id") == "plank-41"
  expect tab.is_visible("Plank 42: Put back")
}
