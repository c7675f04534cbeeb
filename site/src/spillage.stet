// Draws the pieces that are off their yaks.
import ./disc { Disc, all_discs, plain_radius, radius }
import ./loads { Goods }
import ./piece { Homecoming }
import ./world { World }

pub view Spillage(world: World, homecomings: [Homecoming], pixel: F64) {
  for disc in all_discs(world, homecomings) key disc.piece.serial {
    <Token disc={disc} enlargement={radius(pixel) / plain_radius}/>
  }
}

fn id_of_piece_on(plank: Int) -> HtmlName { "piece-{plank}" }

view Token(disc: Disc, enlargement: F64) {
  <g
    id={disc.plank.map(id_of_piece_on)}
    class="{disc.state.name} coat-{disc.piece.owner.name}"
    class.teetering={disc.is_teetering}
    transform={disc.transform()}
  >
    <g transform="scale({enlargement.to_fixed(2)}) translate(0 {-plain_radius}) rotate({disc.spin.to_fixed(0)})">
      <circle class="disc" r={plain_radius} stroke-width={disc.rim_width()}/>
      <g transform="translate(0 10) scale(0.7)"><Goods who={disc.piece.owner}/></g>
    </g>
  </g>
}
