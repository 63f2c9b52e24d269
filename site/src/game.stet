// The game that's being played on this page, and all that the player can do to it.
import storage
import widgets/dialog
import ./motion
import ./overlay
import ./picture/frame { Frame }
import ./records
import ./rules/evening { Evening, EveningNumber }
import ./rules/floor { Direction, Tile }
import ./rules/route
import ./sound

pub type Phase = flying | frozen | falling | landed

live saved = storage.slot("evening", Evening(1), on.outside_change: follow_other_tab())

pub live tonight = @saved.value

var facing = Direction.east

// Why the player's last request came to nothing.
pub var refusal: Text? = none

pub live scene = @tonight.freeze.scene
pub live moments_left = @tonight.freeze.moments_left()
pub live servings = @tonight.bill().landing.servings
live tables_ready = @tonight.bill().served()

pub live phase: Phase = if @tonight.has_landed {
  if motion.is_due(:fall) { :falling } else { :landed }
} else {
  if motion.is_due(:throw) { :flying } else { :frozen }
}

// A course's bill is kept back until its dice are seen to land.
pub live paid_bills =
  @tonight.bills().filter(bill => bill.course != @tonight.course or @phase == :landed)

live at_rest = if @tonight.has_landed { Frame.landed(@scene) } else { Frame.still(@scene, @facing) }
pub live picture = motion.current else @at_rest

pub live can_move = not @tonight.has_landed and @moments_left > 0
pub live can_ask = @can_move and @tonight.hint is none and @tables_ready < 3
pub live can_undo = not @tonight.has_landed and not @tonight.freeze.moves.is_empty()

task open_the_doors {
  if not @tonight.has_landed { spill_the_tray() }
}

// Every tab shares one game, so a change in another tab cancels what this one was showing.
fn follow_other_tab() {
  motion.clear()
  if overlay.shown == :receipt { overlay.close() }
}

task forget_refusal {
  restart on @tonight

  @refusal = none
}

fn spill_the_tray() {
  @facing = :east
  motion.clear()
  motion.play(@scene, :throw)
}

pub fn make(move: Direction) {
  before = copy @scene
  ready_before = @tables_ready
  if not @saved.change(it => it.make(move)) { return }
  @facing = move
  motion.play(before, :move(move))
  if @tables_ready > ready_before { sound.chime(@tables_ready) }
}

// A walk is taken whole or not at all, so a click can't strand the waiter halfway.
pub fn go_to(tile: Tile) {
  if not @can_move or @phase == :flying { return }
  match route.moves_for(@scene, tile) {
    none => @refusal = "The dice are in the way."
    some(moves) if moves.size > @moments_left =>
      @refusal = "That takes {moves.size} moments, and you have {@moments_left}."
    some(moves) => for move in moves { make(move) }
  }
}

pub fn undo() {
  move = @saved.change(it => it.undo()) else return
  @facing = move
  motion.play(@scene, :undo(move))
}

pub fn rewind() {
  made = @tonight.freeze.moves.size
  for _ in 0..made { undo() }
}

pub fn ask_for_hint() {
  if not @can_ask { return }
  if not @saved.change(it => it.ask_for_hint()) {
    moments = @moments_left.with_noun("moment", "moments")
    @refusal = "The maître d’ sees nothing better in {moments}, and asks no fee."
  }
}

pub action resume_time() {
  skip if running

  if @phase != :frozen { return }
  asked_about = copy @tonight
  if @tables_ready == 0 and not await confirm_giving_up() { return }

  // Another tab may have played on while the question was open.
  if @tonight != asked_about { return }

  @saved.change(it => it.resume_time())
  if @tonight.is_over() { records.keep(@tonight.number, @tonight.takings()) }
  motion.play(@scene, :fall)
  motion.play(@scene, :react)
}

fn confirm_giving_up() -> Bool {
  detail = "No table would get its order, so this course would earn no tips."
  await dialog.confirm("Let the dice fall?", detail: detail, accept: "Let them fall")
}

// After the last course, what comes next is the receipt.
pub fn next_course() {
  if @phase != :landed { return }
  if @saved.change(it => it.next_course()) { spill_the_tray() } else { overlay.show(:receipt) }
}

pub fn start_evening(number: EveningNumber) {
  @saved.set(Evening(number))
  spill_the_tray()
}
