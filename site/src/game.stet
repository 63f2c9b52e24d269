// The evening that's being played: how far its course has got, and going on from one to the next.
// All here is about the evening, even while shown.stet shows a look back in its place.
import widgets/dialog
import ./looking
import ./motion
import ./overlay
import ./records
import ./rules/evening { Evening, EveningNumber }
import ./rules/totals
import ./save
import ./shown

pub type Phase = flying | frozen | falling | landed

pub live tonight = save.tonight

pub live phase: Phase = if @tonight.has_landed {
  if motion.is_due(:fall) { :falling } else { :landed }
} else {
  if motion.is_due(:throw) { :flying } else { :frozen }
}

// A course's bill is kept back until its dice are seen to land.
pub live paid_bills =
  @tonight.bills().filter(bill => bill.course != @tonight.course or @phase == :landed)

task open_the_doors {
  if not @tonight.has_landed { shown.spill_the_tray() }
}

pub action resume_time() {
  skip if running

  if @phase != :frozen or looking.is_open { return }
  asked_about = copy @tonight
  if @tonight.freeze().tables_ready() == 0 and not await confirm_giving_up() { return }

  // Another tab may have played on while the question was open.
  if @tonight != asked_about { return }

  if shown.submit(:resume_time) != :done { return }
  if @tonight.is_over() { records.keep(@tonight.number, totals.takings(@tonight)) }
  motion.play(@tonight.freeze().scene, :fall)
  motion.play(@tonight.freeze().scene, :react)
}

fn confirm_giving_up() -> Bool {
  detail = "No table would get its order, so this course would earn no tips."
  await dialog.confirm("Let the dice fall?", detail: detail, accept: "Let them fall")
}

// After the last course, what comes next is the receipt.
pub fn next_course() {
  if @phase != :landed or looking.is_open { return }
  if @tonight.is_over() {
    overlay.show(:receipt)
  } else if shown.submit(:next_course) == :done {
    shown.spill_the_tray()
  }
}

pub action start_evening(number: EveningNumber) {
  skip if running

  // If another tab plays on while the question is open, it's asked again.
  var has_started = save.start(number, none)
  while not has_started {
    at_stake = copy @tonight
    if not await confirm_losing(at_stake) { return }
    has_started = save.start(number, at_stake)
  }

  shown.spill_the_tray()
}

fn confirm_losing(at_stake: Evening) -> Bool {
  claim if result { dialog.confirm returned true }

  await dialog.confirm(
    "Give up evening {at_stake.number}?",
    detail: "It isn't finished. You'd lose it, and its ${totals.tips(at_stake)} in tips so far.",
    accept: "Give it up",
    decline: "Keep playing",
    is_destructive: true,
  )
}
