// The keyboard shortcuts that work anywhere on the page.
import widgets/shortcuts { Command }
import ./footing
import ./notes
import ./play

type Action = bounce | mend | undo | pause | footing | notes

const commands: List<Command<Action>> = [
  Command { id: Action.bounce, label: "Bounce", keys: "b" },
  Command { id: Action.mend, label: "Mend the bridge", keys: "m" },
  Command { id: Action.undo, label: "Undo the last Mend", keys: "u" },
  Command { id: Action.pause, label: "Pause or resume", keys: "p" },
  Command { id: Action.footing, label: "Show the footing", keys: "f" },
  Command { id: Action.notes, label: "Open these notes", keys: "?" },
]

var listener = shortcuts.Listener()

pub fn press(event: KeyEvent) {
  chosen = @listener.press(event, commands) else return
  if event.repeat { return }
  match chosen {
    :bounce => play.bounce()
    :mend => play.mend()
    :undo => play.undo_mend()
    :pause => play.toggle_pause()
    :footing => footing.toggle()
    :notes => notes.open()
  }
}

pub view KeyGuide() {
  <shortcuts.Sheet commands={commands}/>
  <p class="muted">
    "With the picture in focus, ← and → pick a plank, and Enter lifts it out, puts it back "
    "or rescues the piece on it. "
    "Hold ↑ or ↓ to tug the bridge there."
  </p>
}
