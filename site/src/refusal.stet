// Why the player's last request came to nothing. It's put into words in views/words.stet.
import ./game
import ./looking
import ./rules/course { Course }
import ./rules/look_back { CannotLookBack }
import ./rules/stakes { Stakes }

pub type Refusal =
  | barred
  | too_far(moments: Size, moments_left: Size)
  | no_hint(NoHint)
  | no_look_back(course: Course, reason: CannotLookBack)

// `spares_fee` is whether a hint would have been the one that brings the course's fee.
pub data NoHint { stakes: Stakes, moments_left: Size, spares_fee: Bool, is_cut_short: Bool }

pub var latest: Refusal? = none

task forget_when_anything_changes {
  restart on game.tonight, game.paid_bills.size, looking.back

  clear()
}

pub fn give(reason: Refusal) { @latest = reason }

pub fn clear() { @latest = none }
