// Draws the marker on the plank that the hand has picked out, and says what pressing it would do.
import ./board
import ./hand
import ./play
import ./target { Effect, effect_of }

live offer = hand.marked.map(plank => describe(effect_of(play.world, :plank(plank)))) else ""

fn describe(effect: Effect) -> Text {
  match effect {
    :rescue(piece) => "Rescue the {piece.owner.goods()}"
    :lift_out(_) => "Lift out"
    :put_back(_) => "Put back"
    :under_hoof(who) => "{who.title} is on it"
    :nailed_down => panic("only the bridge's own planks are marked")
  }
}

pub view Marker() {
  plank = hand.marked else return

  <g class="marker" transform="translate({play.world.deck.point(plank).svg()})">
    <path class="outline" d={board.halo}/>
    <path d="M0 23l7 8h-14z"/>
    <rect x={-12 - 4 * @offer.size} y="30" width={24 + 8 * @offer.size} height="26" rx="13"/>
    <text y="48">{@offer}</text>
  </g>
}

pub view SpokenMarker() {
  <p class="sr-only" role="status">
    if hand.marked is some(plank) { "Plank {plank + 1}: {@offer}" }
  </p>
}
