import test_tabs { BrowserTab, becomes_true, css, wait }
import ./deck { plank_at }
import ./driving { click_at, open_page, pick }
import ./reading { hooves_down, numbers, plank_point, position }

with test_tabs

test "the yaks stop for a bounce, and walk on when the bridge has settled" {
  set_time_limit(120s)
  tab = open_page()
  expect tab.count(css(".yak.walking")) == 5
  tab.click("Bounce")
  wait(1s)
  expect tab.count(css("#momo.bracing")) == 1
  wait(20s)
  expect tab.count(css(".yak.walking, .yak.queueing, .yak.stretching")) == 5

  // By now the pieces that they were stretching over have rolled off.
  wait(4s)
  expect tab.count(css(".yak.walking, .yak.queueing")) == 5
}

test "each slider slackens its own half of the bridge" {
  set_time_limit(120s)
  (label, near, far, words) =
    each(("Left cable", 19, 44, "100% slack, taut"), ("Right cable", 44, 19, "taut, 100% slack"))
  tab = open_page()
  tab.type(label, "100")
  expect tab.texts(css(".winch small")).join(", ") == words

  // The yaks make dips too, so this compares with a bridge that's left alone.
  untouched = open_page()
  var near_drop = 0.0, far_drop = 0.0
  for _ in 0..10 {
    wait(500ms)
    near_drop += (plank_point(tab, near).y - plank_point(untouched, near).y) / 10.0
    far_drop += (plank_point(tab, far).y - plank_point(untouched, far).y) / 10.0
  }

  expect near_drop > 30.0 and far_drop < 15.0
}

test "Mend tightens the cables too" {
  tab = open_page()
  tab.type("Right cable", "35")
  tab.click("Mend")
  expect tab.value("Right cable") == "0" and tab.is_disabled("Mend")
}

test "a pause holds everything still, until it's resumed or the bridge is bounced" {
  tab = open_page()
  tab.click("Pause")
  before = position(tab, "#momo .trunk")
  wait(2s)
  expect position(tab, "#momo .trunk") == before
  tab.click(each("Resume", "Bounce"))
  wait(1s)
  expect position(tab, "#momo .trunk") != before and tab.is_visible("Pause")
}

test "a bounce is seen to swing a load both ways" {
  tab = open_page()
  tab.click("Bounce")
  var angles = List<F64>()
  for _ in 0..15 {
    wait(100ms)
    angles.push(numbers(tab, "#momo .load", "transform")[2])
  }

  expect angles.any(angle => angle > 15.0) and angles.any(angle => angle < -15.0)
}

fn gaps(tab: BrowserTab) -> List<Int> {
  List.filled_by(64, plank => plank).filter(plank => tab.count(css("#plank-{plank}.out")) == 1)
}

fn sliders(tab: BrowserTab) -> List<Text> { [tab.value("Left cable"), tab.value("Right cable")] }

// The focus leaves the picture afterward, so that the next marker is a fresh one.
fn lift(tab: BrowserTab, plank: Int) {
  pick(tab, plank)
  tab.press("enter")
  tab.focus("Bounce")
}

test "the page opens with Undo disabled, U does nothing, and the notes list it" {
  tab = open_page()
  expect tab.is_disabled("Undo") and tab.attribute("Undo", "data-tip") is not none
  tab.type("Left cable", "20")
  lift(tab, 42)
  tab.press("u")
  expect gaps(tab) == [42] and sliders(tab) == ["20", "0"] and tab.is_disabled("Undo")
  tab.press("?")
  expect tab.is_visible("Undo the last Mend") and tab.texts(css("dialog kbd")).has("U")
}

test "Undo brings back three gaps and both cables' slack, and doesn't end a pause" {
  tab = open_page()
  tab.type("Left cable", "60")
  tab.type("Right cable", "25")
  tab.click("Pause")
  for plank in [22, 23, 42] { lift(tab, plank) }
  tab.click("Mend")
  expect gaps(tab).is_empty() and sliders(tab) == ["0", "0"] and not tab.is_disabled("Undo")
  tab.click("Undo")
  expect gaps(tab) == [22, 23, 42] and sliders(tab) == ["60", "25"]
  expect tab.texts(css(".winch small")) == ["60% slack", "25% slack"]
  expect tab.is_disabled("Undo") and not tab.is_disabled("Mend") and tab.is_visible("Resume")
  expect tab.count(css(".toast")) == 0
}

test "a plank that's lifted after a Mend stays out, and the next Mend can be undone too" {
  tab = open_page()
  tab.click("Pause")
  lift(tab, 22)
  tab.click("Mend")
  lift(tab, 42)
  tab.press("u")
  expect gaps(tab) == [22, 42]
  tab.click("Mend")
  expect gaps(tab).is_empty()
  tab.click("Undo")
  expect gaps(tab) == [22, 42]
}

test "only the last Mend can be undone, and M with nothing to mend isn't one" {
  tab = open_page()
  tab.click("Pause")
  lift(tab, 22)
  tab.click("Mend")
  lift(tab, 42)
  tab.click("Mend")
  if each(false, true) { tab.press("m") }
  tab.click("Undo")
  expect gaps(tab) == [42] and tab.is_disabled("Undo")
  tab.type("Left cable", "20")
  tab.press("u")
  expect gaps(tab) == [42] and sliders(tab) == ["20", "0"]
}

test "two minutes after a Mend, Undo resets both cables, and changes no count, load or place" {
  set_time_limit(240s)
  tab = open_page()
  tab.type("Left cable", "40")
  tab.click("Mend")
  wait(2m)
  tab.type("Right cable", "30")
  (counts, momo) = (tab.texts(css(".tally, .pieces, .carries")), position(tab, "#momo .trunk"))

  // Pema crosses after nine seconds, and one follows every 12 or 13.
  expect counts[0] == "9 safe crossings"
  tab.click("Undo")
  expect sliders(tab) == ["40", "0"] and tab.is_visible("Pause")
  expect tab.texts(css(".tally, .pieces, .carries")) == counts
  expect position(tab, "#momo .trunk") == momo
}

test "a Mend that only rescues a piece leaves Undo as it was" {
  has_mended = each(true, false)
  tab = open_page()
  if has_mended {
    tab.type("Left cable", "40")
    tab.click("Mend")
  }

  tab.click("Bounce")
  expect becomes_true(3s, () => tab.count(css(".lying")) > 0)
  tab.click("Mend")
  expect tab.count(css(".lying")) == 0 and tab.is_disabled("Undo") != has_mended
  tab.press("u")
  expect sliders(tab) == [if has_mended { "40" } else { "0" }, "0"]
}

test "Undo says how many planks it had to leave under Norbu's hooves" {
  set_time_limit(120s)
  (count, message) = each(
    (1, "1 plank stayed in, since a hoof or a piece is on it."),
    (2, "2 planks stayed in, since hooves or pieces are on them."),
  )

  tab = open_page()
  planks: List<Int> = [19, 20, 21, 22]
  for plank in planks { lift(tab, plank) }
  tab.click("Mend")
  expect becomes_true(6s, () => planks.count(plank => is_under_norbu(tab, plank)) == count)
  tab.click("Undo")
  expect tab.is_visible(message) and tab.is_disabled("Undo")
  expect gaps(tab) == planks.filter(plank => not is_under_norbu(tab, plank))
}

fn is_under_norbu(tab: BrowserTab, plank: Int) -> Bool {
  hooves_down(tab, :norbu).any(hoof => plank_at(hoof.x) == plank)
}

// This clicks a plank, so it runs in Chromium, where a disabled button or a slider could swallow
// keys.
test "U is heard straight after Mend has been clicked, or with a slider in focus" {
  tab = open_page()
  tab.click("Pause")
  click_at(tab, plank_point(tab, 42))
  tab.click("Mend")
  if each(false, true) { tab.focus("Left cable") }
  tab.press("u")
  expect gaps(tab) == [42]
}
