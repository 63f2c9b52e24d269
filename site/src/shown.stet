// The room that's shown, and all that the player can do in it. It's the look back's if one is open,
// and otherwise the evening's. Only `room`, `terms` and `submit` have to know which.
import ./game
import ./looking
import ./motion
import ./picture/frame { Frame }
import ./refusal { NoHint }
import ./rules/attempt { Attempt }
import ./rules/course { Course }
import ./rules/floor { Direction, Tile }
import ./rules/freeze { Freeze }
import ./rules/request { Outcome, Request }
import ./rules/stakes { Stakes }
import ./save
import ./sound

data Room { course: Course, attempt: Attempt, is_frozen: Bool }

live room = if looking.back is some(look) {
  Room { course: look.course, attempt: look.shown, is_frozen: true }
} else {
  evening = game.tonight
  Room { course: evening.course, attempt: evening.attempt(), is_frozen: not evening.has_landed }
}

// Only a course's first hint brings a fee.
pub type HintPrice = free | already_paid | half_above(own_tips: Int)

// What a hint has to gain, and what it costs. These replay the moves, so they're apart from `room`,
// which a rewind reads after each undo.
data Terms { stakes: Stakes, price: HintPrice }

live terms = if looking.is_open {
  Terms { stakes: :tips, price: :free }
} else if game.tonight.is_hinted {
  Terms { stakes: game.tonight.stakes(), price: :already_paid }
} else {
  Terms { stakes: game.tonight.stakes(), price: :half_above(game.tonight.own_tips()) }
}

pub fn submit(request: Request) -> Outcome? {
  if looking.is_open { looking.submit(request) } else { save.submit(request) }
}

pub live course = @room.course
pub live freeze = @room.attempt.freeze
pub live hint = @room.attempt.hint
pub live is_hint_withheld = @room.attempt.withheld is not none
pub live hint_price = @terms.price

pub live scene = @freeze.scene
pub live moments_left = @freeze.moments_left()
pub live servings = @freeze.land().servings
live tables_ready = @freeze.tables_ready()

pub live can_move = @room.is_frozen and @moments_left > 0
pub live can_ask = @can_move and @tables_ready < 3
pub live can_undo = @room.is_frozen and not @freeze.moves.is_empty()

var facing = Direction.east

live at_rest = if @room.is_frozen { Frame.still(@scene, @facing) } else { Frame.landed(@scene) }
pub live picture = motion.current else @at_rest

// Shows the room as it now is, with no animation.
pub fn cut() {
  @facing = @freeze.moves.last() else :east
  refusal.clear()
  motion.clear()
}

pub fn spill_the_tray() {
  @facing = :east
  motion.clear()
  motion.play(@scene, :throw)
}

// Plays the moves that have been made since then, or those that have been taken back.
pub fn animate_from(before: Freeze) {
  now = copy @freeze
  longer = if now.moves.size > before.moves.size { now.moves } else { before.moves }
  legs = now.spill.start.along(longer)
  for i in reverse now.moves.size..before.moves.size {
    (from, move) = legs[i]
    @facing = move
    motion.play(from, :undo(move))
  }

  for i in before.moves.size..now.moves.size {
    (from, move) = legs[i]
    @facing = move
    motion.play(from, :move(move))
  }

  if now.moves.size > before.moves.size and @tables_ready > before.tables_ready() {
    sound.chime(@tables_ready)
  }
}

pub fn make(move: Direction) { move_waiter(:move(move)) }

pub fn go_to(tile: Tile) {
  is_tumbling = game.phase == :flying and motion.is_moving
  if @can_move and not is_tumbling { move_waiter(:go_to(tile)) }
}

fn move_waiter(request: Request) {
  before = copy @freeze
  outcome = submit(request) else return
  match outcome {
    :moved(_) => animate_from(before)
    :barred => refusal.give(:barred)
    :too_far(moments) => refusal.give(:too_far(moments, @moments_left))
    else => {}
  }
}

// Returns false if no move was taken back.
pub fn undo() -> ignorable Bool {
  before = copy @freeze
  if submit(:undo) is not some(:undone(_)) { return false }
  animate_from(before)
  true
}

pub fn rewind() {
  made = @freeze.moves.size
  for _ in 0..made {
    if not undo() { return }
  }
}

pub fn ask_for_hint() {
  if not @can_ask { return }

  // A fresh hint may be the same as the last, and then nothing else would clear this.
  refusal.clear()
  some(:nothing_better(is_cut_short)) = submit(:hint) else return
  (stakes, spares_fee) = (@terms.stakes, @hint_price is :half_above(_))
  refusal.give(:no_hint(NoHint { stakes, moments_left: @moments_left, spares_fee, is_cut_short }))
}
