// The keyboard's shortcuts.
import widgets/shortcuts { Command }
import ./game
import ./looking
import ./overlay
import ./pointer
import ./rules/floor { Direction }
import ./shown
import ./sound

pub type Shortcut =
  | move(Direction)
  | undo
  | rewind
  | hint
  | resume_time
  | next_course
  | look_back
  | step(Int)
  | play
  | leave
  | help

// As a const, a list this long keeps the claims in app.stet from being proved.
pub live commands: List<Command<Shortcut>> = [
  Command { id: :move(:north), label: "Up and right (north)", keys: "up" },
  Command { id: :move(:east), label: "Down and right (east)", keys: "right" },
  Command { id: :move(:south), label: "Down and left (south)", keys: "down" },
  Command { id: :move(:west), label: "Up and left (west)", keys: "left" },
  Command { id: :undo, label: "Undo", keys: "z" },
  Command { id: :rewind, label: "Rewind", keys: "r" },
  Command { id: :hint, label: "Hint", keys: "h" },
  Command { id: :resume_time, label: "Resume time", keys: "t" },
  Command { id: :next_course, label: "Next course", keys: "n" },
  Command { id: :look_back, label: "Look back", keys: "l" },
  Command { id: :step(-1), label: "Step back", keys: "," },
  Command { id: :step(1), label: "Step forward", keys: "." },
  Command { id: :play, label: "Play or pause", keys: "p" },
  Command { id: :leave, label: "Back to the evening", keys: "escape" },
  Command { id: :help, label: "Help", keys: "?" },
]

pub fn keys_for(shortcut: Shortcut) -> shortcuts.Keys {
  @commands.first_where(command => command.id == shortcut)?.keys else ""
}

var listener = shortcuts.Listener()

pub fn press(event: KeyEvent) {
  shortcut = @listener.press(event, @commands) else return

  // A resting mouse shouldn't draw trails while someone plays by keyboard.
  pointer.leave()
  sound.wake()
  match shortcut {
    :move(direction) => shown.make(direction)
    :undo => shown.undo()
    :rewind => shown.rewind()
    // A search for a hint can take far longer than a held key takes to repeat.
    :hint => if not event.repeat { shown.ask_for_hint() }
    :resume_time => game.resume_time()
    :next_course => game.next_course()
    :look_back => looking.open_latest()
    :step(change) => looking.step(change)
    :play => looking.play_or_pause()
    :leave => looking.leave()
    :help => overlay.show(:help)
  }
}
