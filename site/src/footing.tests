import test_tabs { BrowserTab, becomes_true, css, wait }
import ./driving { click_at, open_page, open_window, slacken_both }
import ./reading { hooves_down, numbers, plank_point, position }

with test_tabs

test "the overlay reddens the planks that a wave has reached, and no others" {
  tab = open_page()
  expect tab.count(css(".tint")) == 0
  tab.click("Footing")
  tab.click("Bounce")
  wait(300ms)
  expect tab.attribute(css("#tint-32"), "fill") == "hsl(0 68% 50%)"
  expect tab.attribute(css("#tint-2"), "fill") == "hsl(144 68% 50%)"
}

test "a hoof lands on the plank that's shown as chosen" {
  tab = open_page()
  tab.click("Footing")
  expect tab.count(css(".options.coat-norbu circle")) == 4
  expect tab.count(css(".options.coat-momo circle")) == 2
  chosen = numbers(tab, ".coat-norbu .chosen", "cx")[0]
  wait(600ms)
  expect hooves_down(tab, :norbu).any(hoof => hoof.x.is_near(chosen, 5.0))
}

test "a plank that's lifted out in a pause is no longer shown as in Norbu's reach" {
  tab = open_page()
  tab.click("Footing")
  tab.click("Pause")
  expect tab.count(css(".options.coat-norbu circle")) == 4
  click_at(tab, plank_point(tab, 13))
  expect tab.count(css(".plank.out")) == 1 and tab.count(css(".options.coat-norbu circle")) == 3
}

test "whichever planks are lifted out, the gaps lose their tints and rings, and the rest keep theirs" {
  set_time_limit(120s)
  tab = open_page()
  tab.click("Footing")
  wait(each(0s, 400ms, 900ms))
  tab.click("Pause")
  ringed = List.filled_by(64, plank => tab.count(css(".options [cx='{plank * 20 + 7}']")))
  tab.focus(css("#stage"))
  for _ in 0..25 { tab.press("left") }
  for _ in 0..32 {
    tab.press("right")
    tab.press("enter")
  }

  var rings_lost = 0
  for plank, rings in ringed {
    is_in = tab.count(css("#plank-{plank}.out")) == 0
    expect tab.count(css("#tint-{plank}")) == if is_in { 1 } else { 0 }
    expect tab.count(css(".options [cx='{plank * 20 + 7}']")) == if is_in { rings } else { 0 }
    if not is_in { rings_lost += rings }
  }

  expect 0 < rings_lost < ringed.sum()
}

test "as he crosses a slack bridge, Norbu's hooves and dots are clear of the legend and the counts" {
  set_time_limit(240s)
  (width, height) = each((390, 660), (1280, 800))
  tab = open_window(width, height)
  if width > 700 { tab.click("Follow Norbu") }
  slacken_both(tab)
  tab.click("Footing")
  var dots_seen = 0
  for _ in 0..40 {
    wait(700ms)
    (stage, hint) = (tab.bounding_box(css("#stage")), tab.bounding_box(css("header p")))
    footer = tab.bounding_box(css(".scene footer"))
    if width < 700 { expect footer.y >= stage.y + stage.height }
    for part in tab.bounding_boxes(css("#norbu .hoof, .options.coat-norbu circle")) {
      expect hint.y + hint.height < part.y and part.y + part.height < footer.y
    }

    dots_seen += tab.count(css(".options.coat-norbu circle"))
  }

  expect position(tab, "#norbu .trunk").x > 800.0
  expect dots_seen > 50 and tab.count(css("footer .legend, footer .counts")) == 2

  // The strip's room comes out of the picture, so the controls aren't pushed down.
  if width < 700 { expect tab.bounding_box(css(".panel")).y == 384.0 }
  expect not tab.overflows_horizontally(css("html"))
}

test "in a narrow window that's wider than a phone, the strip takes no height from the picture" {
  tab = open_page()
  tab.resize(600, 660)
  tab.click("Footing")
  stage = tab.bounding_box(css("#stage"))
  expect stage.height >= 384.0 and tab.bounding_box(css(".legend")).y >= stage.y + stage.height
}

// Each part is between the hint and the picture's lower edge, with nothing of the footer's over it.
fn expect_in_plain_view(tab: BrowserTab, selector: Str) {
  (picture, hint) = (tab.bounding_box(css(".picture")), tab.bounding_box(css("header p")))
  covers = tab.bounding_boxes(css(".scene footer p, .scene footer button"))
  for part in tab.bounding_boxes(css(selector)) {
    expect hint.y + hint.height < part.y and part.y + part.height < picture.y + picture.height
    expect not covers.any(cover => cover.overlaps(part))
  }
}

test "in a wider window, the dots on a fully slack bridge are whole and uncovered" {
  set_time_limit(240s)
  (width, height, is_close) =
    each((768, 650, true), (1024, 700, true), (1920, 860, false), (1366, 650, false))
  tab = open_window(width, height)
  if is_close { tab.click("Follow Norbu") }
  slacken_both(tab)
  tab.click("Footing")
  wait(8s)
  dots = if is_close { ".options.coat-norbu circle" } else { ".options circle" }
  var times_seen = 0
  for _ in 0..40 {
    wait(500ms)
    if tab.count(css(dots)) == 0 { continue }
    expect_in_plain_view(tab, dots)
    times_seen += 1
  }

  expect times_seen > 20
}

test "in any shape of window, a deck at its lowest is in plain view with its dots, near or far" {
  set_time_limit(240s)
  is_close = each(false, true)
  tab = open_page()
  if is_close { tab.click("Follow Norbu") }
  slacken_both(tab)
  tab.click("Footing")
  wait(8s)
  expect becomes_true(20s, () => hooves_down(tab, :norbu).any(hoof => hoof.y > 170.0))
  tab.click("Pause")
  for width in [320, 568, 704, 844, 1130, 1536, 2560] {
    for height in [320, 500, 650, 900] {
      if width > 4 * height { continue }
      tab.resize(width, height)
      wait(1s)
      expect_in_plain_view(
        tab,
        if is_close {
          "#norbu .hoof, .options.coat-norbu circle"
        } else {
          ".plank, .options circle"
        },
      )
    }
  }
}
