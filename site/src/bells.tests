import test_tabs { wait }
import ./driving { open_page }

data Ear { pitches: List<F64> = [] }

Ear is Chimes {
  fn ring(edit self, pitch: F64, loudness: F64) { @pitches.push(pitch) }
}

test "the bells of the yaks in the picture ring, but only while they're switched on"
    with test_tabs, Chimes = Ear {} {
  tab = open_page()
  wait(2s)
  expect Chimes.pitches.is_empty()
  tab.click("Bells")
  tab.click("Bounce")
  wait(3s)
  expect Chimes.pitches.has(pitch_of(:momo)) and not Chimes.pitches.has(pitch_of(:tashi))
  tab.click("Bells")
  heard = Chimes.pitches.size
  wait(2s)
  expect Chimes.pitches.size == heard
}

test "the real bells play without an error" with test_tabs {
  tab = open_page()
  tab.click("Bells")
  wait(1s)
  expect tab.attribute("Bells", "aria-pressed") == "true" and tab.browser_messages().is_empty()
}
