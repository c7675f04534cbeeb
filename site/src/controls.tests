import test_tabs { css, wait }
import ./reading { numbers, open_page, plank_point, position }

with test_tabs

test "the yaks stop for a bounce, and walk on when the bridge has settled" {
  set_time_limit(120s)
  tab = open_page()
  expect tab.count(css(".yak.walking")) == 5
  tab.click("Bounce")
  wait(1s)
  expect tab.count(css("#momo.bracing")) == 1
  wait(20s)
  expect tab.count(css(".yak.walking, .yak.queueing, .yak.stretching")) == 5

  // By now the pieces that they were stretching over have rolled off.
  wait(4s)
  expect tab.count(css(".yak.walking, .yak.queueing")) == 5
}

test "each slider slackens its own half of the bridge" {
  set_time_limit(120s)
  (label, near, far, words) =
    each(("Left cable", 19, 44, "100% slack, taut"), ("Right cable", 44, 19, "taut, 100% slack"))
  tab = open_page()
  tab.type(label, "100")
  expect tab.texts(css(".winch small")).join(", ") == words

  // The yaks make dips too, so this compares with a bridge that's left alone.
  untouched = open_page()
  var near_drop = 0.0, far_drop = 0.0
  for _ in 0..10 {
    wait(500ms)
    near_drop += (plank_point(tab, near).y - plank_point(untouched, near).y) / 10.0
    far_drop += (plank_point(tab, far).y - plank_point(untouched, far).y) / 10.0
  }

  expect near_drop > 30.0 and far_drop < 15.0
}

test "Mend tightens the cables too" {
  tab = open_page()
  tab.type("Right cable", "35")
  tab.click("Mend")
  expect tab.value("Right cable") == "0" and tab.is_disabled("Mend")
}

test "a pause holds everything still, until it's resumed or the bridge is bounced" {
  tab = open_page()
  tab.click("Pause")
  before = position(tab, "#momo .trunk")
  wait(2s)
  expect position(tab, "#momo .trunk") == before
  tab.click(each("Resume", "Bounce"))
  wait(1s)
  expect position(tab, "#momo .trunk") != before and tab.is_visible("Pause")
}

test "a bounce is seen to swing a load both ways" {
  tab = open_page()
  tab.click("Bounce")
  var angles = List<F64>()
  for _ in 0..15 {
    wait(100ms)
    angles.push(numbers(tab, "#momo .load", "transform")[2])
  }

  expect angles.any(angle => angle > 15.0) and angles.any(angle => angle < -15.0)
}
