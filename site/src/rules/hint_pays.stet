// The proofs that a hint pays for itself. Only claims and tests use what's here.
import ./bill { after_fee }
import ./evening { Evening }
import ./totals

// Following a hint to its end pays more than resuming time would have paid just before asking.
pub proof fn a_hint_is_worth_its_fee(evening: Evening) {
  claim if after_following_a_hint(evening) is some(end) {
    end.bill().tips() > evening.bill().tips()
  }

  halving_is_exact(evening)
  if after_following_a_hint(evening) is some(end) { halving_is_exact(end) }
}

// In the dessert that has to cover its moments too, so the waiter takes home more.
pub proof fn a_hint_is_worth_its_moments(evening: Evening) {
  claim if evening.course == :dessert and after_following_a_hint(evening) is some(end) {
    takings_on_resuming(end) > takings_on_resuming(evening)
  }

  pays_after_fee(evening)
  if after_following_a_hint(evening) is some(end) { pays_after_fee(end) }
}

// Until there's a hint, all that's ready is the player's own, so this holds either way.
proof fn pays_after_fee(evening: Evening) {
  claim evening.bill().tips()
    == after_fee(evening.freeze().spill.tips(evening.freeze().scene), evening.own_tips())

  halving_is_exact(evening)
}

// Tips are even, so no gain is small enough to be lost in halving it.
proof fn halving_is_exact(evening: Evening) {
  spec ready = evening.freeze().spill.tips(evening.freeze().scene)
  spec own = evening.own_tips()
  claim ready % 2 == 0
  claim evening.bill().tips() == if ready > own { (ready + own) / 2 } else { ready }

  servings = evening.freeze().spill.servings(evening.freeze().scene)
  prove every serving in servings { serving.tip() % 2 == 0 }
  prove ready == servings[0].tip() + servings[1].tip() + servings[2].tip()
}

// This and the next aren't spec functions, since those can't rely on edits.
pub fn takings_on_resuming(take evening: Evening) -> Int {
  claim if evening.course == :dessert {
    result
      == evening.earlier.sum(bill => bill.tips())
        + evening.bill().tips()
        + evening.freeze().moments_left()
  }

  evening.resume_time()
  totals.takings(evening)
}

pub fn after_following_a_hint(take evening: Evening) -> Evening? {
  claim if result is some(end) {
    end.own_tips() == evening.own_tips()
      and end.freeze().spill.tips(end.freeze().scene)
        > evening.freeze().spill.tips(evening.freeze().scene)
      and end.course == evening.course
      and end.earlier == evening.earlier
      and evening.stakes().is_gain(
        evening.freeze().spill.tips(evening.freeze().scene),
        end.freeze().spill.tips(end.freeze().scene),
        evening.freeze().moments_left() - end.freeze().moments_left(),
      )
  }

  some(:hint(hint)) = evening.ask_for_hint() else return none
  _ = evening.make_all(hint.moves)
  evening
}
