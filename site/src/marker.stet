// The marker that picks out one plank, for the pointer or the keyboard, and pressing that plank.
import widgets/toasts
import ./board
import ./crossing { span }
import ./deck { plank_at }
import ./hand
import ./herd { Who }
import ./play
import ./world { World }

// The plank that the keys have picked. If a close-up moves on, its edge pushes the marker along.
var picked: Int? = none

pub live marked = if @picked is some(plank) { some(in_picture(plank)) } else { hand.pointed }

// What pressing the marked plank would do.
live offer = @marked.map(plank => describe(play.world, plank)) else ""

fn describe(world: World, plank: Int) -> Text {
  if not world.crossing.has_plank(plank) { return "Put back" }
  if world.crossing.pieces.get(plank) is some(lying) {
    return "Rescue the {lying.piece.owner.goods()}"
  }

  owner = Who.all.first_where(who => world.stance(who).stands_on(plank)) else return "Lift out"
  "{owner.title} is on it"
}

fn in_picture(plank: Int) -> Int {
  (left, right) = play.camera.edges()
  plank.clamp(plank_at(left) + 1, plank_at(right) - 1).clamp(0, span - 1)
}

pub fn forget_pick() { @picked = none }

// The marker first appears in the middle of the picture.
pub fn move_by(planks: Int) {
  @picked = in_picture(@marked.map(plank => plank + planks) else plank_at(play.camera.center.x))
}

pub fn press_marked() {
  if @marked is some(plank) { press(plank) } else { move_by(0) }
}

pub fn press(plank: Int) {
  play.lift_out(plank) catch refusal {
    match refusal {
      :already_out => play.put_back(plank)
      :under_hoof(yak) => explain("{Who.all[yak].title} has a hoof on that plank.")
      :under_piece => play.rescue(plank)
      :nailed_down => explain("The boardwalk is nailed down.")
    }
  }
}

// Someone who keeps trying is only told once at a time.
action explain(reason: Text) {
  skip if running for reason

  toasts.show(reason, duration: 3s)
  await sleep(3s)
}

pub view Marker() {
  plank = @marked else return

  <g class="marker" transform="translate({play.world.deck.point(plank).svg()})">
    <path class="outline" d={board.halo}/>
    <path d="M0 23l7 8h-14z"/>
    <rect x={-12 - 4 * @offer.size} y="30" width={24 + 8 * @offer.size} height="26" rx="13"/>
    <text y="48">{@offer}</text>
  </g>
}

pub view SpokenMarker() {
  <p class="sr-only" role="status">
    if @marked is some(plank) { "Plank {plank + 1}: {@offer}" }
  </p>
}
