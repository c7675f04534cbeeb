// Draws the bridge and the banks that it's tied to.
import ./board
import ./crossing { span }
import ./deck { Cable, Deck, plank_x }
import ./rigging { Flag, bridge_length }
import ./scenery { Bank }
import ./world { World }

pub view Bridge(world: World) {
  <Landing slack={world.deck.slack(:left)}/>
  <g transform="translate({bridge_length} 0) scale(-1 1)">
    <Landing slack={world.deck.slack(:right)}/>
  </g>
  <Ropes deck={world.deck}/>
  <Pile count={world.crossing.planks_out()}/>
  for i in 0..10 {
    <g transform="translate({plank_x(-1 - i)} 0)" class="boardwalk"><Board/></g>
    <g transform="translate({plank_x(span + i)} 0)" class="boardwalk"><Board/></g>
  }
  for plank in 0..span {
    <g
      id="plank-{plank}"
      class="plank grain-{plank * plank % 7 % 3}"
      class.out={not world.crossing.has_plank(plank)}
      transform={board.placement(world.deck, plank)}
    >
      <Board/>
    </g>
  }
}

view Board() {
  <g class="board">
    <path class="top" d={board.top}/>
    <path class="edge" d={board.edge}/>
  </g>
}

// The planks that are out are stacked on a ledge of the left bank.
view Pile(count: Int) {
  <path d="M-150 112H-14L-30 128H-132Z" fill="#5d463e"/>
  for i in 0..count {
    <rect
      class="spare top grain-{i % 3}"
      x={-140 + i % 3 * 39 + i / 3 % 2 * 4}
      y={107 - i / 3 * 5}
      width="36"
      height="4.5"
      rx="1"
    />
  }
}

view Ropes(deck: Deck) {
  live rope = rigging.deck_rope(deck)

  <path class="rope hanger" d={rigging.hangers(deck)}/>
  for flag in Flag.all { <path fill={flag.color} d={rigging.flags(deck, flag)}/> }
  for cable in Cable.all {
    <path class="rope cable-{cable.name}" d={rigging.cable_path(deck, cable)}/>
  }
  <path class="rope" transform="translate(0 -2)" d={@rope}/>
  <path class="rope" transform="translate(0 14)" d={@rope}/>
}

// A bank with its tower, and the winch that pays out its cable.
view Landing(slack: Int) {
  <Bank/>
  <path class="rope" d="M-10-214L-74-44"/>
  <path d="M-90-10L-74-44-58-10" fill="none" stroke="#6b3f2a" stroke-width="6"/>
  <g
    transform="translate(-74 -44) rotate({slack * 4})"
    fill="none"
    stroke="#c8873c"
    stroke-width="4"
  >
    <circle r="14"/>
    <path d="M-21 0H21M-10.5-18L10.5 18M10.5-18L-10.5 18" stroke-linecap="round"/>
  </g>
  <g class="tower">
    <path d="M-20-10L-17-228H-3L0-10Z" fill="#9c3a2c"/>
    <path d="M-19-206h18M-19-218h18" stroke="#e9c98f" stroke-width="4"/>
    <path d="M-32-8L-28-62H8L12-8Z" fill="#f3e7d3"/>
    <path d="M-31-68H11V-58H-31Z" fill="#6b3f2a"/>
    <path d="M-44-232Q-20-232-10-254Q0-232 24-232L16-224H-36Z" fill="#e0a12f"/>
    <circle cx="-10" cy="-257" r="4.5" fill="#e0a12f"/>
  </g>
}
