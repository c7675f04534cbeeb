// A card for each yak, which shows how it's getting on. Pressing one follows that yak.
import ./figure { Head }
import ./play
import ./stance { Leg, Stance }
import ./yak { Yak }

// The shake that fills a gauge.
const full_gauge = 20

pub const gauge_tip = "The gauge is the wobble underfoot. Past the mark, the yak stops."

pub view Roster() {
  <section class="roster" aria-label="The caravan">
    for yak in play.world.yaks key yak.who {
      <Card
        yak={yak}
        stance={play.world.stance(yak.who)}
        carried={play.world.cargo.account(yak.who).carried}
      />
    }
  </section>
}

view Card(yak: Yak, stance: Stance, carried: Int) {
  live who = yak.who

  <button
    class="plain yak-card coat-{@who.name}"
    aria-label="Follow {@who.title}"
    aria-describedby="about-{@who.name}"
    aria-pressed={play.followed == @who}
    on.click={play.follow(if play.followed == @who { none } else { @who })}
  >
    <span class="portrait">
      <svg viewBox="-22 -48 80 80" aria-hidden="true">
        <Head mood={yak.mood} is_calf={@who == :momo}/>
      </svg>
      <span class="hooves">
        for leg in Leg.all { <span class.down={stance.is_down(leg)}></span> }
      </span>
    </span>
    <span id="about-{@who.name}" class="details">
      <span class="heading">
        <strong>{@who.title}</strong>
        <span class="mood" class.held-up={yak.mood != :walking}>{yak.mood.label}</span>
      </span>
      <small>{@who.about}</small>
      <small class="carries">"Carries {@who.count_goods(carried)}"</small>
      <small class="clears">
        "Clears a gap of {(@who.reach - 1).with_noun("plank", "planks")}"
      </small>
      <Gauge unease={yak.unease} tolerance={@who.tolerance}/>
    </span>
  </button>
}

view Gauge(unease: Int, tolerance: Int) {
  <span class="gauge" data-tip={gauge_tip}>
    <small>"Wobble"</small>
    <span class="track">
      <span class="level" class.over={unease > tolerance} style.width="{percent(unease)}%"></span>
      <span class="limit" style.left="{percent(tolerance)}%"></span>
    </span>
  </span>
}

fn percent(shake: Int) -> Int { min(shake, full_gauge) * 100 / full_gauge }
