import test_tabs { css, wait }
import ./driving { click_at, open_page }
import ./reading { hooves_down, numbers, plank_point }

with test_tabs

test "the overlay reddens the planks that a wave has reached, and no others" {
  tab = open_page()
  expect tab.count(css(".tint")) == 0
  tab.click("Footing")
  tab.click("Bounce")
  wait(300ms)
  expect tab.attribute(css("#tint-32"), "fill") == "hsl(0 68% 50%)"
  expect tab.attribute(css("#tint-2"), "fill") == "hsl(144 68% 50%)"
}

test "a hoof lands on the plank that's shown as chosen" {
  tab = open_page()
  tab.click("Footing")
  expect tab.count(css(".options.coat-norbu circle")) == 4
  expect tab.count(css(".options.coat-momo circle")) == 2
  chosen = numbers(tab, ".coat-norbu .chosen", "cx")[0]
  wait(600ms)
  expect hooves_down(tab, :norbu).any(hoof => hoof.x.is_near(chosen, 5.0))
}

test "a plank that's lifted out in a pause is no longer shown as in Norbu's reach" {
  tab = open_page()
  tab.click("Footing")
  tab.click("Pause")
  expect tab.count(css(".options.coat-norbu circle")) == 4
  click_at(tab, plank_point(tab, 13))
  expect tab.count(css(".plank.out")) == 1 and tab.count(css(".options.coat-norbu circle")) == 3
}

test "whichever planks are lifted out, the gaps lose their tints and rings, and the rest keep theirs" {
  set_time_limit(120s)
  tab = open_page()
  tab.click("Footing")
  wait(each(0s, 400ms, 900ms))
  tab.click("Pause")
  ringed = List.filled_by(64, plank => tab.count(css(".options [cx='{plank * 20 + 7}']")))
  tab.focus(css("#stage"))
  for _ in 0..25 { tab.press("left") }
  for _ in 0..32 {
    tab.press("right")
    tab.press("enter")
  }

  var rings_lost = 0
  for plank, rings in ringed {
    is_in = tab.count(css("#plank-{plank}.out")) == 0
    expect tab.count(css("#tint-{plank}")) == if is_in { 1 } else { 0 }
    expect tab.count(css(".options [cx='{plank * 20 + 7}']")) == if is_in { rings } else { 0 }
    if not is_in { rings_lost += rings }
  }

  expect 0 < rings_lost < ringed.sum()
}
