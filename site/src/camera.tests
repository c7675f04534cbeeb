import sim
import test_tabs { BoundingBox, BrowserTab, css, wait }
import ./deck { Cable, Percent }
import ./driving { open_window, slacken_both }
import ./moves { Move, Plank, make, try_to_lift }
import ./world { under_way }

fn deck_on_screen(tab: BrowserTab) -> List<BoundingBox> {
  tab.bounding_boxes(css(".plank, .options circle, .trunk"))
}

// The camera never quite stops gliding.
fn is_in_place(now: [BoundingBox], before: [BoundingBox]) -> Bool {
  now.size == before.size
    and List
      .filled_by(now.size, i => (now[i].x - before[i].x).hypot(now[i].y - before[i].y))
      .all(moved => moved < 0.5)
}

test "Mend in a pause leaves a slack deck where it is, and the close-up rises with it afterward"
    with test_tabs {
  set_time_limit(240s)
  (width, height) = each((390, 660), (1280, 800))
  tab = open_window(width, height)
  if width > 700 { tab.click("Follow Norbu") }
  slacken_both(tab)
  tab.click("Footing")
  wait(14s)
  tab.click("Pause")
  wait(2s)
  before = deck_on_screen(tab)
  tab.click("Mend")
  wait(10s)
  expect is_in_place(deck_on_screen(tab), before)

  tab.click("Resume")
  (hint, footer) = (tab.bounding_box(css("header p")), tab.bounding_box(css(".scene footer")))
  for _ in 0..10 {
    wait(300ms)
    for part in tab.bounding_boxes(css("#norbu .hoof, #norbu .fur")) {
      expect hint.y + hint.height < part.y and part.y + part.height < footer.y
    }
  }
}

test "Undo in a pause leaves Dolma and her hen where they are" with test_tabs {
  set_time_limit(240s)
  tab = open_window(390, 660)
  tab.click("Follow Dolma")
  slacken_both(tab)
  tab.click("Mend")
  wait(20s)
  tab.click("Pause")
  wait(2s)
  before = deck_on_screen(tab)
  tab.click("Undo")
  wait(3s)
  expect tab.value("Left cable") == "100" and tab.value("Right cable") == "100"
  expect is_in_place(deck_on_screen(tab), before)
}

test "in a pause, the words that Mend and Undo change don't push the picture about" with test_tabs {
  set_time_limit(120s)
  tab = open_window(each(320, 390, 704, 1200), 900, is_touch: true)
  slacken_both(tab)
  tab.click("Pause")
  wait(2s)
  before = deck_on_screen(tab)
  for label in ["Mend", "Undo"] {
    tab.click(label)
    wait(500ms)
    expect is_in_place(deck_on_screen(tab), before)
  }
}

type Tenths = Int where 0 <= it <= 30
type Pixels = Int where 320 <= it <= 2560

test "nothing that's done to the bridge moves any yak's close-up until time passes" (
  draws: List<(Cable, Percent, Plank, Tenths)>,
  width: Pixels,
  height: Pixels,
) {
  set_time_limit(120s)
  window_size = WindowSize { width, height }
  var world = under_way()
  for (cable, slack, plank, tenths) in draws {
    move = sim.one_of<Move>([:slacken(cable, slack), :lift(plank), :rescue(plank), :mend, :undo])
    before = Who.all.map(who => framing(world, who, window_size))
    make(edit world, move)
    expect Who.all.map(who => framing(world, who, window_size)) == before
    world.advance(F64(tenths) / 10.0)
  }
}

test "whatever the slack and the gaps, a quiet bridge's dots are above a flat picture's lower edge" (
  left: Percent,
  right: Percent,
  gap: Plank,
) {
  window_size = WindowSize { width: 1920, height: 480 }
  var world = under_way()
  world.deck.slacken(:left, left)
  world.deck.slacken(:right, right)
  for plank in gap..(gap + 4) { try_to_lift(edit world, plank) }

  // A sudden change of slack is a hard bounce, so that's left to die down.
  world.advance(8.0)
  for _ in 0..40 {
    world.advance(0.7)
    for yak in world.yaks {
      for subject in [some(yak.who), none] {
        camera = framing(world, subject, window_size)
        stage = Point(F64(window_size.width), window_size.least_picture_height())
        lower_edge = camera.point_at(stage, stage).y
        for plank in yak.options { expect world.deck.y(plank) + 35.0 < lower_edge }
      }
    }
  }
}
