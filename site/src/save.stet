// The saved game, which every tab shares. The claims in app.stet keep the page to these two ways of
// changing it.
import storage
import ./motion
import ./overlay
import ./rules/evening { Evening, EveningNumber }
import ./rules/request { Outcome, Request, answer }

live saved = storage.slot("evening", Evening(1), on.outside_change: follow_other_tab())

pub live tonight = @saved.value

// Each request is answered from the newest save, and is saved whole.
pub fn submit(request: Request) -> Outcome { @saved.change(it => answer(edit it, request)) }

pub fn start(number: EveningNumber) { @saved.set(Evening(number)) }

// A change in another tab cancels what this one was showing.
fn follow_other_tab() {
  motion.clear()
  if overlay.shown == :receipt { overlay.close() }
}
