// The picture.
import ./bridge { Bridge }
import ./play
import ./scenery { Backdrop }

pub view Stage() {
  <svg id="stage" viewBox="-180 -255 1640 410" role="img" aria-label="The footbridge">
    <Backdrop/>
    <Bridge world={play.world}/>
  </svg>
}
