import test_tabs { css, wait }
import ./driving { click_at, open_page, open_window }
import ./reading { numbers, plank_point, position }

with test_tabs

test "a card gives its own yak's reach, tolerance and mood" {
  tab = open_page()
  expect tab.texts(css(".yak-card strong")) == ["Pema", "Momo", "Norbu", "Dolma", "Tashi"]
  expect tab.texts(css("#about-momo .clears, #about-norbu .clears"))
    == ["Clears a gap of 1 plank", "Clears a gap of 3 planks"]
  expect numbers(tab, "#about-norbu .limit", "style") == [55.0]
  expect numbers(tab, "#about-momo .level", "style") == [0.0] and tab.count(css(".bubble")) == 0

  // Momo is right on top of the bounce, and Tashi is still on the bank.
  tab.click("Bounce")
  wait(1s)
  expect tab.texts(css("#about-momo .mood, #about-tashi .mood")) == ["Bracing", "Walking"]
  expect numbers(tab, "#about-momo .level.over", "style")[0] > 20.0
  expect numbers(tab, "#about-tashi .level", "style") == [0.0]
  expect tab.count(css(".yak-card.coat-momo .down")) == 4
  expect tab.texts(css("#bubble-momo")) == ["Bracing"]
}

test "pressing a card follows that yak, until the whole bridge is asked for" {
  tab = open_page()
  tab.click("Follow Norbu")
  wait(3s)
  box = numbers(tab, "#stage", "viewBox")
  expect box[2] == 896.0 and (box[0] + 448.0).is_near(position(tab, "#norbu .trunk").x, 50.0)
  tab.click(each("Follow Norbu", "Whole bridge"))
  wait(3s)
  expect numbers(tab, "#stage", "viewBox")[2] == 1640.0
}

test "a phone starts close up, fits its screen, and lifts the plank that's tapped" {
  tab = open_window(390, 800)
  expect tab.is_visible("Whole bridge") and not tab.overflows_horizontally(css("html"))
  expect tab.bounding_box(css("main")).height == 800.0
  click_at(tab, plank_point(tab, 22))
  expect tab.attribute(css(".plank.out"), "id") == "plank-22"
}
