// Field notes: the things that a yak can be seen to do, with a hint for each, and who did it first.
import icons { Icon }
import widgets/dialog
import widgets/toasts
import ./herd { Mood, Who }
import ./play
import ./roster { gauge_tip }

table Sight | mood: Mood? | title: Str   | deed: Str             | hint: Str {
  shuffle   | :shuffling  | "Shuffling"  | "shuffled"            | "Slacken a cable, or jiggle very gently."
  brace     | :bracing    | "Bracing"    | "braced"              | "Give the bridge one good tug."
  kneel     | :kneeling   | "Kneeling"   | "knelt"               | "Keep bouncing, and don't let up."
  stretch   | :stretching | "Stretching" | "stretched"           | "Lift out one plank ahead of a yak."
  wait      | :waiting    | "Waiting"    | "waited"              | "Make a gap that's too wide to step over."
  back_up   | :backing    | "Backing up" | "backed up"           | "Keep a yak waiting at that gap."
  spill     | none        | "A spill"    | "spilled"             | "Bounce right under a walking yak."
  rescue    | none        | "A rescue"   | "had a piece rescued" | "Tap a spilled piece before it rolls off."
}

var first_seen = Map<Sight, Who>()
var is_open = false

live in_sight = play.world.yaks.filter_map(yak => sight_of(yak.mood).map(sight => (yak.who, sight)))
  + play.world.cargo.flights.map(flight => (flight.piece.owner, Sight.spill))
  + play.homecomings.map(homecoming => (homecoming.piece.owner, Sight.rescue))

fn sight_of(mood: Mood) -> Sight? { Sight.all.first_where(sight => sight.mood == mood) }

task watch {
  restart on @in_sight

  for (who, sight) in @in_sight {
    if @first_seen.has(sight) { continue }
    @first_seen[sight] = who
    if @first_seen.size == Sight.all.size {
      toasts.show("Your field notes are complete. The yaks forgive you.", kind: :success)
    }
  }
}

pub fn open() { @is_open = true }

pub view FieldNotes(children: view()) {
  <button class="ghost" aria-label="Field notes" on.click={open()}>
    <Icon name={icons.notebook_pen}/>"Notes"
    <span class="badge seen-count">"{@first_seen.size}/{Sight.all.size}"</span>
  </button>
  if @is_open {
    <dialog.Dialog aria-labelledby="notes-title" on.close={@is_open = false}>
      <div class="title">
        <h2 id="notes-title">"Field notes"</h2>
        <button class="ghost icon" aria-label="Close" on.click={@is_open = false}>
          <Icon name={icons.x}/>
        </button>
      </div>
      <p>
        "A yak keeps three hooves on planks, and sends the fourth to the steadiest plank in reach. "
        "If there's none that it trusts, it waits. Nobody ever falls."
      </p>
      <p>"Each yak has a card. {gauge_tip}"</p>
      <ul class="sights">
        for sight in Sight.all { <Entry sight={sight} first={@first_seen.get(sight)}/> }
      </ul>
      children()
    </dialog.Dialog>
  }
}

view Entry(sight: Sight, first: Who?) {
  <li class.seen={first is not none}>
    <Icon name={if first is none { icons.circle_dashed } else { icons.circle_check }}/>
    <div>
      <strong>{sight.title}</strong>
      <small>
        if first is some(who) { "{who.title} {sight.deed} first." } else { {sight.hint} }
      </small>
    </div>
  </li>
}
