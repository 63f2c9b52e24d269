// The game that's being played on this page, and all that the player can do to it.
import widgets/dialog
import ./looking
import ./motion
import ./overlay
import ./picture/frame { Frame }
import ./records
import ./refusal { NoHint }
import ./rules/evening { Evening, EveningNumber }
import ./rules/floor { Direction, Tile }
import ./rules/freeze { Freeze }
import ./rules/hint { Hint }
import ./rules/request { Outcome, Request }
import ./rules/stakes { Stakes }
import ./rules/totals
import ./save
import ./sound

pub type Phase = flying | frozen | falling | landed

pub live tonight = save.tonight

var facing = Direction.east

// The room that's shown is the look back's if one is open, and otherwise the evening's.
pub live course = looking.back?.course else @tonight.course
pub live freeze = looking.back?.shown.freeze else @tonight.freeze()

pub live hint: Hint? = if looking.is_open {
  looking.back?.shown.hint
} else {
  @tonight.attempt().hint
}

pub live is_hint_withheld = (if looking.is_open {
  looking.back?.shown.withheld
} else {
  @tonight.attempt().withheld
}) is not none

live is_frozen = looking.is_open or not @tonight.has_landed

pub live scene = @freeze.scene
pub live moments_left = @freeze.moments_left()
pub live servings = @freeze.land().servings
live tables_ready = @freeze.tables_ready()

// This is always the evening's.
pub live phase: Phase = if @tonight.has_landed {
  if motion.is_due(:fall) { :falling } else { :landed }
} else {
  if motion.is_due(:throw) { :flying } else { :frozen }
}

// A course's bill is kept back until its dice are seen to land.
pub live paid_bills =
  @tonight.bills().filter(bill => bill.course != @tonight.course or @phase == :landed)

live at_rest = if @is_frozen { Frame.still(@scene, @facing) } else { Frame.landed(@scene) }
pub live picture = motion.current else @at_rest

pub live can_move = @is_frozen and @moments_left > 0
pub live can_ask = @can_move and @tables_ready < 3
pub live can_undo = @is_frozen and not @freeze.moves.is_empty()

task open_the_doors {
  if not @tonight.has_landed { spill_the_tray() }
}

// Shows the room as it now is, with no animation.
pub fn cut() {
  @facing = @freeze.moves.last() else :east
  refusal.clear()
  motion.clear()
}

// A request goes to the room that's shown.
fn submit(request: Request) -> Outcome? {
  if looking.is_open { looking.submit(request) } else { save.submit(request) }
}

fn spill_the_tray() {
  @facing = :east
  motion.clear()
  motion.play(@scene, :throw)
}

pub fn make(move: Direction) { move_waiter(:move(move)) }

pub fn go_to(tile: Tile) {
  is_tumbling = @phase == :flying and motion.is_moving
  if @can_move and not is_tumbling { move_waiter(:go_to(tile)) }
}

fn move_waiter(request: Request) {
  before = copy @freeze
  outcome = submit(request) else return
  match outcome {
    :moved(_) => animate_from(before)
    :barred => refusal.give(:barred)
    :too_far(moments) => refusal.give(:too_far(moments, @moments_left))
    else => {}
  }
}

// Plays the moves that have been made since then, or those that have been taken back.
pub fn animate_from(before: Freeze) {
  now = copy @freeze
  longer = if now.moves.size > before.moves.size { now.moves } else { before.moves }
  legs = now.spill.start.along(longer)
  for i in reverse now.moves.size..before.moves.size {
    (from, move) = legs[i]
    @facing = move
    motion.play(from, :undo(move))
  }

  for i in before.moves.size..now.moves.size {
    (from, move) = legs[i]
    @facing = move
    motion.play(from, :move(move))
  }

  if now.moves.size > before.moves.size and @tables_ready > before.tables_ready() {
    sound.chime(@tables_ready)
  }
}

// Returns false if no move was taken back.
pub fn undo() -> ignorable Bool {
  before = copy @freeze
  if submit(:undo) is not some(:undone(_)) { return false }
  animate_from(before)
  true
}

pub fn rewind() {
  made = @freeze.moves.size
  for _ in 0..made {
    if not undo() { return }
  }
}

pub fn ask_for_hint() {
  if not @can_ask { return }

  // A fresh hint may be the same as the last, and then nothing else would clear this.
  refusal.clear()
  some(:nothing_better(is_cut_short)) = submit(:hint) else return
  stakes = if looking.is_open { Stakes.tips } else { @tonight.stakes() }
  spares_fee = not (@tonight.is_hinted or looking.is_open)
  refusal.give(:no_hint(NoHint { stakes, moments_left: @moments_left, spares_fee, is_cut_short }))
}

pub action resume_time() {
  skip if running

  if @phase != :frozen or looking.is_open { return }
  asked_about = copy @tonight
  if @tables_ready == 0 and not await confirm_giving_up() { return }

  // Another tab may have played on while the question was open.
  if @tonight != asked_about { return }

  if submit(:resume_time) != :done { return }
  if @tonight.is_over() { records.keep(@tonight.number, totals.takings(@tonight)) }
  motion.play(@scene, :fall)
  motion.play(@scene, :react)
}

fn confirm_giving_up() -> Bool {
  detail = "No table would get its order, so this course would earn no tips."
  await dialog.confirm("Let the dice fall?", detail: detail, accept: "Let them fall")
}

// After the last course, what comes next is the receipt.
pub fn next_course() {
  if @phase != :landed or looking.is_open { return }
  if @tonight.is_over() {
    overlay.show(:receipt)
  } else if submit(:next_course) == :done {
    spill_the_tray()
  }
}

pub action start_evening(number: EveningNumber) {
  skip if running

  // If another tab plays on while the question is open, it's asked again.
  var has_started = save.start(number, none)
  while not has_started {
    at_stake = copy @tonight
    if not await confirm_losing(at_stake) { return }
    has_started = save.start(number, at_stake)
  }

  spill_the_tray()
}

fn confirm_losing(at_stake: Evening) -> Bool {
  claim if result { dialog.confirm returned true }

  await dialog.confirm(
    "Give up evening {at_stake.number}?",
    detail: "It isn't finished. You'd lose it, and its ${totals.tips(at_stake)} in tips so far.",
    accept: "Give it up",
    decline: "Keep playing",
    is_destructive: true,
  )
}
