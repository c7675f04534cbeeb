// The buttons and sliders under the picture.
import icons { Icon }
import ./bells { BellsButton }
import ./deck { Cable }
import ./footing
import ./keys { KeyGuide }
import ./notes { FieldNotes }
import ./play

pub view Controls() {
  <section class="controls" aria-label="Controls">
    <div class="group actions">
      <button class="primary" on.click={play.bounce()}>
        <Icon name={icons.activity}/>"Bounce"
      </button>
      <button
        disabled={not play.world.needs_mending()}
        data-tip="Put every plank back, tighten both cables, and rescue every piece on the deck"
        on.click={play.mend()}
      >
        <Icon name={icons.hammer}/>"Mend"
      </button>
      <button
        disabled={not play.world.can_undo()}
        data-tip="Bring back the gaps and the slack from just before the last Mend"
        on.click={play.undo_mend()}
      >
        <Icon name={icons.undo_2}/>"Undo"
      </button>
      <button on.click={play.toggle_pause()}>
        <Icon name={if play.is_paused { icons.play } else { icons.pause }}/>
        if play.is_paused { "Resume" } else { "Pause" }
      </button>
    </div>
    <div class="group cables">
      for cable in Cable.all { <Winch cable={cable}/> }
    </div>
    <div class="group">
      <button
        class="ghost"
        aria-pressed={footing.is_shown}
        data-tip="Show how steady each plank is, and which one a hoof picks"
        on.click={footing.toggle()}
      >
        <Icon name={icons.eye}/>"Footing"
      </button>
      <BellsButton/>
      <FieldNotes><KeyGuide/></FieldNotes>
    </div>
  </section>
}

view Winch(cable: Cable) {
  live slack = play.world.deck.slack(cable)

  <label class="winch">
    <span>
      {cable.label} <small>
        if @slack == 0 { "taut" } else { "{@slack}% slack" }
      </small>
    </span>
    <input
      type="range"
      aria-label={cable.label}
      min="0"
      max="100"
      step="5"
      value={@slack}
      on.input={play.slacken(cable, value)}
    />
  </label>
}
