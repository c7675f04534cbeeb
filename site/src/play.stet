// The page's world, and the clock that runs it.
import ./world { World }

// The page opens with the caravan well on its way.
const head_start = 36.0

// A hidden tab gets no frames, and shouldn't leap ahead when it's shown again.
const longest_frame = 0.1

pub var world = under_way()

fn under_way() -> World {
  var fresh = World()
  fresh.advance(head_start)
  fresh
}

task run_clock {
  var last_frame = await Window.next_frame()
  loop {
    now = await Window.next_frame()
    seconds = min((now - last_frame) / 1000.0, longest_frame)
    last_frame = now
    @world.advance(seconds)
  }
}
