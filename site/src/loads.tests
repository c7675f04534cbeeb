import test_tabs { css, wait }
import ./driving { open_page }

with test_tabs

test "Dolma's hen hangs on through a bounce, and flaps only until it's over" {
  set_time_limit(120s)
  tab = open_page()
  (hen, flapping) = (css("#dolma .wing"), css("#dolma .wing.flapping"))
  tab.click("Follow Dolma")
  wait(8s)
  expect tab.count(hen) == 1 and tab.count(flapping) == 0
  tab.click("Bounce")
  wait(1s)
  expect tab.texts(css("#about-dolma .mood")) == ["Bracing"]
  expect tab.texts(css("#about-dolma .carries")) == ["Carries 2 eggs"]
  expect tab.count(flapping) == 1
  wait(20s)
  expect tab.count(hen) == 1 and tab.count(flapping) == 0
}
