// The game that's being played on this page, and all that the player can do to it.
import widgets/dialog
import ./motion
import ./overlay
import ./picture/frame { Frame }
import ./rules/evening { Evening, EveningNumber }
import ./rules/floor { Direction, Tile }
import ./rules/route

pub type Phase = flying | frozen | falling | landed

pub var tonight = Evening(1)
var facing = Direction.east

// Why the player's last request came to nothing.
pub var refusal: Text? = none

pub live scene = @tonight.freeze.scene
pub live moments_left = @tonight.freeze.moments_left()
pub live servings = @tonight.bill().landing.servings

pub live phase: Phase = if @tonight.has_landed {
  if motion.is_due(:fall) { :falling } else { :landed }
} else {
  if motion.is_due(:throw) { :flying } else { :frozen }
}

// A course's bill is kept back until its dice are seen to land.
pub live paid_bills =
  @tonight.bills().filter(bill => bill.course != @tonight.course or @phase == :landed)

live at_rest = if @tonight.has_landed { Frame.landed(@scene) } else { Frame.still(@scene, @facing) }
pub live picture = motion.current else @at_rest

pub live can_move = not @tonight.has_landed and @moments_left > 0
pub live can_ask = @can_move and @tonight.hint is none and @tonight.bill().served() < 3
pub live can_undo = not @tonight.has_landed and not @tonight.freeze.moves.is_empty()

task open_the_doors { spill_the_tray() }

task forget_refusal {
  restart on @tonight

  @refusal = none
}

fn spill_the_tray() {
  @facing = :east
  motion.clear()
  motion.play(@scene, :throw)
}

pub fn make(move: Direction) {
  before = copy @scene
  if not @tonight.make(move) { return }
  @facing = move
  motion.play(before, :move(move))
}

// A walk is taken whole or not at all, so a click can't strand the waiter halfway.
pub fn go_to(tile: Tile) {
  if not @can_move { return }
  match route.moves_for(@scene, tile) {
    none => @refusal = "The dice are in the way."
    some(moves) if moves.size > @moments_left =>
      @refusal = "That takes {moves.size} moments, and you have {@moments_left}."
    some(moves) => for move in moves { make(move) }
  }
}

pub fn undo() {
  move = @tonight.undo() else return
  @facing = move
  motion.play(@scene, :undo(move))
}

pub fn rewind() {
  while @can_undo { undo() }
}

pub fn ask_for_hint() {
  if not @can_ask { return }
  if not @tonight.ask_for_hint() {
    moments = @moments_left.with_noun("moment", "moments")
    @refusal = "The maître d’ sees nothing better in {moments}, and asks no fee."
  }
}

pub action resume_time() {
  skip if running

  if @phase != :frozen { return }
  if @tonight.bill().served() == 0 {
    detail = "No table would get its order, so this course would earn no tips."
    if not await dialog.confirm("Let the dice fall?", detail: detail, accept: "Let them fall") {
      return
    }
  }

  @tonight.resume_time()
  motion.play(@scene, :fall)
  motion.play(@scene, :react)
}

// After the last course, what comes next is the receipt.
pub fn next_course() {
  if @phase != :landed { return }
  if @tonight.next_course() { spill_the_tray() } else { overlay.show(:receipt) }
}

pub fn start_evening(number: EveningNumber) {
  @tonight = Evening(number)
  spill_the_tray()
}
