// Field notes: the things that a yak can be seen to do, with a hint for each, and who did it first.
import icons { Icon }
import widgets/dialog
import widgets/toasts
import ./herd { Mood, Who }
import ./play
import ./roster { gauge_tip }

table Sight | mood: Mood  | deed: Str   | hint: Str {
  shuffle   | :shuffling  | "shuffled"  | "Slacken a cable, or jiggle very gently."
  brace     | :bracing    | "braced"    | "Give the bridge one good tug."
  kneel     | :kneeling   | "knelt"     | "Keep bouncing, and don't let up."
  stretch   | :stretching | "stretched" | "Lift out one plank ahead of a yak."
  wait      | :waiting    | "waited"    | "Make a gap that's too wide to step over."
  back_up   | :backing    | "backed up" | "Keep a yak waiting at that gap."
}

var first_seen = Map<Sight, Who>()
var is_open = false

live moods = play.world.yaks.map(yak => (yak.who, yak.mood))

task watch {
  restart on @moods

  for (who, mood) in @moods {
    sight = Sight.all.first_where(candidate => candidate.mood == mood) else continue
    if @first_seen.has(sight) { continue }
    @first_seen[sight] = who
    if @first_seen.size == Sight.all.size {
      toasts.show("Your field notes are complete. The yaks forgive you.", kind: :success)
    }
  }
}

pub fn open() { @is_open = true }

pub view FieldNotes(children: view()) {
  <button class="ghost" aria-label="Field notes" on.click={open()}>
    <Icon name={icons.notebook_pen}/>"Notes"
    <span class="badge seen-count">"{@first_seen.size}/{Sight.all.size}"</span>
  </button>
  if @is_open {
    <dialog.Dialog aria-labelledby="notes-title" on.close={@is_open = false}>
      <div class="title">
        <h2 id="notes-title">"Field notes"</h2>
        <button class="ghost icon" aria-label="Close" on.click={@is_open = false}>
          <Icon name={icons.x}/>
        </button>
      </div>
      <p>
        "A yak keeps three hooves on planks, and sends the fourth to the steadiest plank in reach. "
        "If there's none that it trusts, it waits. Nobody ever falls."
      </p>
      <p>"Each yak has a card. {gauge_tip}"</p>
      <ul class="sights">
        for sight in Sight.all { <Entry sight={sight} first={@first_seen.get(sight)}/> }
      </ul>
      children()
    </dialog.Dialog>
  }
}

view Entry(sight: Sight, first: Who?) {
  <li class.seen={first is not none}>
    <Icon name={if first is none { icons.circle_dashed } else { icons.circle_check }}/>
    <div>
      <strong>{sight.mood.label}</strong>
      <small>
        if first is some(who) { "{who.title} {sight.deed} first." } else { {sight.hint} }
      </small>
    </div>
  </li>
}
