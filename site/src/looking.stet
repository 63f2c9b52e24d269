// The look back that's open, if any. It isn't saved, and the page shows it in place of the game.
import ./game
import ./overlay
import ./rules/course { Course }
import ./rules/look_back { CannotLookBack, LookBack }

pub var back: LookBack? = none

var is_from_receipt = false

pub live is_open = @back is not none

// Nothing here changes the evening, so another has started, or another tab has played on.
task end_when_evening_changes {
  restart on game.tonight

  end()
}

fn end() {
  @back = none
  @is_from_receipt = false
}

pub fn open(course: Course) {
  if not game.paid_bills.any(bill => bill.course == course) { return }
  @back = LookBack(game.tonight, course) catch reason {
    game.refuse("{course.title} can't be looked back at, since {explain(reason)}.")
    return
  }

  if overlay.shown == :receipt { @is_from_receipt = true }
  overlay.close()
  game.cut()
}

table explain(reason: CannotLookBack) -> Str {
  :not_landed      => "its dice haven't landed"
  :moves_not_saved => "its moves weren't saved"
  :no_par          => "its save is damaged"
}

pub fn open_latest() {
  if game.paid_bills.last() is some(bill) { open(bill.course) }
}

pub fn leave() {
  if not @is_open { return }
  if @is_from_receipt { overlay.show(:receipt) }
  end()
  game.cut()
}
