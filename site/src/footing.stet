// An overlay that shows the bridge as the yaks judge it.
import ./board
import ./crossing { span }
import ./world { World }
import ./yak { Yak }

pub var is_shown = false

pub fn toggle() { @is_shown = not @is_shown }

// From green for a still plank, through yellow, to red for one that no yak would step on.
fn hue(shake: Int) -> Int { max(144 - 12 * shake, 0) }

pub view Overlay(world: World) {
  for plank in 0..span {
    if not world.crossing.has_footing(plank) { continue }
    <path
      id="tint-{plank}"
      class="tint"
      transform={board.placement(world.deck, plank)}
      d={board.outline}
      fill="hsl({hue(world.shake.at(plank))} 68% 50%)"
    />
  }
  for yak in world.yaks key yak.who { <Options yak={yak} world={world}/> }
}

// A ring under each plank that's within reach for this step, and a dot under the one that's chosen.
view Options(yak: Yak, world: World) {
  stance = world.stance(yak.who)
  chosen = stance.raised.map(leg => stance.plank(leg))

  <g class="options coat-{yak.who.name}">
    for plank in yak.options {
      if not world.crossing.has_footing(plank) { continue }
      point = world.deck.point(plank)
      <circle class.chosen={chosen == plank} cx={point.x - 3.0} cy={point.y + 27.0} r="6.5"/>
    }
  </g>
}

pub view Legend() {
  <p class="legend">
    "Steady" <span class="scale"></span> "Shaky"
    <span class="key"></span> "In reach"
    <span class="key filled"></span> "Chosen"
  </p>
}
