// The page's world, and the clock that runs it.
import widgets/toasts
import ./camera { framing, whole_bridge }
import ./herd { Who }
import ./deck { Cable, Percent, plank_at }
import ./disc { place_in_air }
import ./geometry { Point }
import ./layout { WindowSize }
import ./piece { Homecoming, Piece }
import ./target { Target, effect_of }
import ./world { World }

// The page opens with the caravan well on its way.
const head_start = 36.0

// A hidden tab gets no frames, and shouldn't leap ahead when it's shown again.
const longest_frame = 0.1

const bounce_speed = 620.0

const homecoming_time = 0.6

pub var world = under_way()
pub var is_paused = false

// These aren't part of the world, since they fly on through a pause.
pub var homecomings: List<Homecoming> = []

pub var window_size = measure_window()

pub var followed: Who? = if @window_size.opens_close_up() { :norbu } else { none }
pub var camera = framing(@world, @followed, @window_size)

pub live pixel = @camera.pixel(@window_size)

// It takes the camera a moment to draw back.
pub live is_close_up = @followed is not none or @camera.width < 0.98 * whole_bridge.width

fn under_way() -> World {
  var fresh = World()
  fresh.advance(head_start)
  fresh
}

fn measure_window() -> WindowSize {
  (width, height) = Window.size()
  WindowSize { width, height }
}

task run_clock {
  var last_frame = await Window.next_frame()
  loop {
    now = await Window.next_frame()
    seconds = min((now - last_frame) / 1000.0, longest_frame)
    last_frame = now
    if not @is_paused { @world.advance(seconds) }
    @window_size = measure_window()
    @camera.glide(framing(@world, @followed, @window_size), seconds)
    if not @homecomings.is_empty() { fly_home(seconds) }
  }
}

fn fly_home(seconds: F64) {
  for edit homecoming in @homecomings { homecoming.progress += seconds / homecoming_time }
  @homecomings.retain(homecoming => homecoming.progress < 1.0)
}

pub fn follow(who: Who?) { @followed = who }

pub fn toggle_pause() { @is_paused = not @is_paused }

// Whatever moves the deck also ends a pause, or it would seem to do nothing.
pub fn hold(plank: Int, y: F64) {
  @is_paused = false
  @world.deck.hold(plank, y)
}

pub fn let_go() { @world.deck.let_go() }

// Thumps the deck in the middle of the picture.
pub fn bounce() {
  @is_paused = false
  @world.deck.thump(plank_at(@camera.center.x), bounce_speed)
}

pub fn slacken(cable: Cable, slack: Percent) {
  @is_paused = false
  @world.deck.slacken(cable, slack)
}

pub fn press(target: Target) {
  match effect_of(@world, target) {
    :rescue(piece) => rescue(piece)
    :lift_out(plank) => @world.lift_out(plank)
    :put_back(plank) => @world.put_back(plank)
    :under_hoof(who) => explain("{who.title} has a hoof on that plank.")
    :nailed_down => explain("The boardwalk is nailed down.")
  }
}

// Someone who keeps trying is only told once at a time.
action explain(reason: Text) {
  skip if running for reason

  toasts.show(reason, duration: 3s)
  await sleep(3s)
}

// It's too late if the piece has been lost or rescued since it was pressed.
fn rescue(piece: Piece) {
  if @world.crossing.plank_under(piece) is some(plank) {
    send_home(piece, @world.deck.point(plank))
    @world.rescue(plank)
  } else if @world.cargo.flight_of(piece) is some(index) {
    send_home(piece, place_in_air(@world.cargo.flights[index], @world.deck))
    @world.rescue_in_air(index)
  }
}

pub fn mend() {
  for plank, lying in @world.crossing.pieces { send_home(lying.piece, @world.deck.point(plank)) }
  @world.mend()
}

// Unlike a slider, this doesn't end a pause.
pub fn undo_mend() {
  left_in = @world.undo_mend()
  if left_in == 1 {
    toasts.show("1 plank stayed in, since a hoof or a piece is on it.")
  } else if left_in > 1 {
    toasts.show("{left_in} planks stayed in, since hooves or pieces are on them.")
  }
}

fn send_home(piece: Piece, from: Point) {
  is_delivered = not @world.cargo.is_awaited(piece)
  @homecomings.push(Homecoming { piece, from, is_delivered })
}
