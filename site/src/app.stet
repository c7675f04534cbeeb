import icons { Icon }
import widgets/toasts
import widgets/tooltips
import ./cargo { Cargo }
import ./chimes { Chimes, WebChimes }
import ./controls { Controls }
import ./crossing { Crossing }
import ./footing
import ./keys
import ./play
import ./roster { Roster }
import ./stage { Stage }
import ./stance { Stance }
import ./whereabouts { Whereabouts }
import ./world { World }
import ./yak { Yak }

// No handler can move a hoof except by way of the functions whose claims say how.
claim never uses Stance.raise except [Crossing.step]
claim never uses Crossing.step except [Yak.advance]
claim never uses Yak.advance except [World.tick]
claim never uses Crossing.rejoin except [World.tick]

// Nor can one throw, lay or lose a piece, or unload or reload a yak.
claim never uses Cargo.spill except [World.spill_if_swinging_hard]
claim never uses Crossing.lay except [Cargo.land_first, Cargo.tumble]
claim never uses Cargo.lose except [Cargo.land_first, Cargo.tumble]
claim never uses Cargo.unload except [World.finish_trip]
claim never uses Cargo.reload except [World.finish_trip]

with Chimes = WebChimes {}

view Page() {
  <main class="light" on.keydown={keys.press(event)}>
    <div class="scene">
      <div
        class="picture"
        class.close-up={play.is_close_up}
        class.low-sky={play.window_size.has_low_sky()}
        style.min-height="{play.window_size.least_picture_height().ceil()}px"
      >
        <header>
          <h1>"Yaks on the Footbridge"</h1>
          <p>"Drag the bridge and let go. Tap a plank to lift it out."</p>
          <Whereabouts/>
        </header>
        <Stage/>
      </div>
      <footer>
        <div class="counts">
          <p class="tally">
            "{play.world.crossings().with_noun("safe crossing", "safe crossings")}"
          </p>
          <p class="pieces">
            "{play.world.cargo.delivered()} delivered, {play.world.cargo.lost()} lost"
          </p>
        </div>
        if footing.is_shown { <footing.Legend/> }
        if play.followed is not none {
          <button class="small" on.click={play.follow(none)}>
            <Icon name={icons.zoom_out}/>"Whole bridge"
          </button>
        } else {
          <p class="invitation">"Pick a yak below to look closer"</p>
        }
      </footer>
    </div>
    <div class="panel">
      <Controls/>
      <Roster/>
    </div>
    <toasts.ToastList/>
    <tooltips.Tooltips/>
  </main>
}
