// Each yak's bell rings as its load swings past the vertical, and louder the faster that is.
import icons { Icon }
import ./chimes { Chimes }
import ./herd { Who }
import ./play

// These are a pentatonic scale, so the bells agree however they fall.
table pitch_of(who: Who) -> F64 {
  :norbu => 293.7
  :tashi => 392.0
  :pema  => 440.0
  :dolma => 523.3
  :momo  => 659.3
}

var are_on = false

live sides = Who.all.map(who => play.world.body(who).sway() > 0.0)
var last_sides: List<Bool> = []

task ring_with_loads {
  run while @are_on
  restart on @sides

  (left, right) = play.camera.edges()
  for i, who in Who.all {
    body = play.world.body(who)
    if @sides[i] != @last_sides[i] and left < body.x < right {
      Chimes.ring(pitch_of(who), (body.sway_speed().abs() / 6.0).clamp(0.1, 1.0))
    }
  }

  @last_sides = @sides
}

fn toggle() {
  @are_on = not @are_on
  @last_sides = @sides
  if @are_on { Chimes.ring(pitch_of(:pema), 0.6) }
}

pub view BellsButton() {
  <button class="ghost" aria-pressed={@are_on} on.click={toggle()}>
    <Icon name={if @are_on { icons.bell_ring } else { icons.bell_off }}/>"Bells"
  </button>
}
