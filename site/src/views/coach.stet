// The line under the picture, which says what has happened and what to do next.
import ../game
import ../looking
import ../refusal
import ../rules/bill { Bill }
import ../rules/course { Course }
import ../rules/hint { Hint }
import ../rules/look_back { LookBack }
import ../save
import ../shown
import ./move_label { MoveLabel }
import ./words

pub view Coach() {
  <div class="coach" role="status">
    if save.was_unreadable {
      <p class="notice">"Your saved game couldn't be read, so this is a new evening."</p>
    }
    if shown.hint is some(hint) {
      <Whisper hint={hint}/>
    } else {
      <p>{advice()}</p>
    }
  </div>
}

view Whisper(hint: Hint) {
  <p>{refusal.latest.map(words.refused) else words.whisper(hint)}</p>
  <ol aria-label="Suggested moves">
    for i, (scene, move) in shown.scene.along(hint.moves) key i {
      <li><MoveLabel scene={scene} move={move}/></li>
    }
  </ol>
}

fn advice() -> Text {
  if refusal.latest is some(reason) { return words.refused(reason) }
  if shown.is_hint_withheld and shown.moments_left > 0 {
    return "Too few moments are left for the hint. Undo your steps to bring it back, or ask again."
  }

  if looking.back is some(look) {
    return if look.track == :practice { progress(look) } else { verdict(look) }
  }

  bill = game.tonight.bill()
  match game.phase {
    :landed => outcome(bill)
    :falling => "The second hand ticks…"
    _ if bill.served() == 3 => "Every order is ready. Resume time!"
    _ if shown.moments_left == 0 =>
      "You're out of moments. Undo some moves, or resume time as things are."
    else => introduction(bill.course)
  }
}

fn verdict(look: LookBack) -> Text {
  match look.verdict() {
    :at_par => "You played at par."
    :stopped_short(moves) =>
      "You stopped {moves.with_noun("move", "moves")} short, on the way to par."
    :left_par(move) => "You left par at move {move}."
  }
}

fn progress(look: LookBack) -> Text {
  if look.shown.freeze.serves_everyone() {
    "All three orders took {look.shown.freeze.moves.size} moments, and par is {look.course.par}."
  } else if look.shown.freeze.moments_left() == 0 {
    "You're out of moments. Undo some moves, and try another way."
  } else {
    "This is only practice, so nothing here changes the evening."
  }
}

fn outcome(bill: Bill) -> Text {
  fee = if bill.fee() > 0 { " after paying for the hint" } else { "" }
  served = "You served {bill.served()} of 3 tables, and earned ${bill.tips()}{fee}."
  if bill.course == :dessert { return served }
  "{served} You carry {bill.landing.unused.with_noun("moment", "moments")} over to the next spill."
}

// Each course teaches one thing.
table introduction(course: Course) -> Str {
  :drinks  => "You tripped on the cat, and time stopped. Each die will land on the table of its color. Walk into a die to tip it, and the face toward you comes up."
  :soup    => "The cat again. Dice on one pale band are touching, so tipping either one tips both."
  :fish    => "Fish. Of course the cat is back. A turn reaches only the dice that touch the one you push."
  :roast   => "You stepped over the cat, and onto its toy. Opposite faces total seven, so a 2 hides a 5."
  :salad   => "The cat doesn't even like salad. Save what you can, since the last two courses give less than par."
  :cheese  => "You're starting to think it's on purpose. If three tables are out of reach, serve the best tippers."
  :dessert => "One last tray, and one last cat. Each moment that's left at closing is worth a dollar."
}
