// The saved game, which every tab shares. The claims in app.stet keep the page to these two ways of
// changing it.
import storage
import ./motion
import ./overlay
import ./rules/evening { Evening, EveningNumber }
import ./rules/request { Outcome, Request, answer, start_over }

live saved = storage.slot("evening", Evening(1), on.outside_change: follow_other_tab())

pub live tonight = @saved.value

// Whether the page opened on a save that it couldn't read, and no move has been made since. The
// slot forgets that at its next write, which may only be a hint's.
pub var was_unreadable = @saved.is_unreadable

task forget_unreadable {
  run while not @tonight.freeze().moves.is_empty()

  @was_unreadable = false
}

// A request is about the game that the player can see. If another tab has played on and this one
// hasn't heard yet, it only catches up, and the outcome is none.
pub fn submit(request: Request) -> Outcome? {
  shown = copy @tonight
  @saved.change(it => if it == shown { answer(edit it, request) } else { none })
}

// Returns false if the newest save is an evening in progress, and isn't the one that was given up.
pub fn start(number: EveningNumber, given_up: Evening?) -> Bool {
  @saved.change(it => start_over(edit it, number, given_up))
}

// A change in another tab cancels what this one was showing.
fn follow_other_tab() {
  motion.clear()
  if overlay.shown == :receipt { overlay.close() }
}
