// The look back that's open, if any. It isn't saved, and the page shows it in place of the game.
import ./game
import ./overlay
import ./refusal
import ./rules/course { Course }
import ./rules/look_back { LookBack, Track }
import ./rules/request { Outcome, Request }
import ./shown

pub var back: LookBack? = none

var is_from_receipt = false

pub live is_open = @back is not none
live has_more = @back?.is_at_end() == false

// Nothing here changes the evening, so another has started, or another tab has played on.
task end_when_evening_changes {
  restart on game.tonight

  end()
}

fn end() {
  play.stop()
  @back = none
  @is_from_receipt = false
}

pub fn open(course: Course) {
  // The course that's open keeps its track, position, practice and hint.
  claim if old @back?.course == course { identical(@back, old @back) }

  if @back?.course == course { return }
  if not game.paid_bills.any(bill => bill.course == course) { return }
  play.stop()
  @back = LookBack(game.tonight, course) catch reason {
    refusal.give(:no_look_back(course, reason))
    return
  }

  if overlay.shown == :receipt { @is_from_receipt = true }
  overlay.close()
  shown.cut()
}

pub fn open_latest() {
  if game.paid_bills.last() is some(bill) { open(bill.course) }
}

pub fn leave() {
  if not @is_open { return }
  if @is_from_receipt { overlay.show(:receipt) }
  end()
  shown.cut()
}

pub fn submit(request: Request) -> Outcome {
  play.stop()
  if edit @back is some(look) { look.answer(request) } else { :refused }
}

pub fn choose(track: Track) {
  play.stop()
  if edit @back is some(look) { look.choose(track) }
  shown.cut()
}

pub fn step(change: Int) { jump_to(shown.freeze.moves.size + change) }

pub fn jump_to(count: Int) {
  play.stop()
  seek(count)
}

fn seek(count: Int) {
  var look = copy (@back else return)
  before = copy look.shown.freeze
  if not look.seek(count) { return }
  @back = look
  shown.animate_from(before)
}

pub fn play_or_pause() {
  if play.running { play.stop() } else { play() }
}

// Each move is given longer than its animation takes, so that it can be read.
pub action play() {
  skip if running

  if not @is_open { return }
  if not @has_more {
    seek(0)
    shown.cut()
  }

  var pause = 300ms
  while @has_more {
    await sleep(pause)
    seek(shown.freeze.moves.size + 1)
    pause = 800ms
  }
}
