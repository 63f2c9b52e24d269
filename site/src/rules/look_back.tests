import json
import ./request { answer }
import ./samples { first_version_save, spelled }

const first_evening = Evening(1)

// Lands a course for each of these lists of moves.
fn landed(courses: [Str]) -> Evening {
  var evening = first_evening
  for moves in courses {
    _ = evening.next_course()
    expect evening.make_all(spelled(moves))
    evening.resume_time()
  }

  evening
}

test "a course can be looked back at from when it lands" {
  expect LookBack(first_evening, :drinks) fails CannotLookBack.not_landed
  var evening = landed(["ee"])
  look = LookBack(evening, :drinks)
  expect evening.next_course() and LookBack(evening, :drinks) == look
  expect LookBack(evening, each(Course.soup, :fish)) fails CannotLookBack.not_landed
}

test "Yours runs from the spill to the faces that landed, and Par to all three orders" {
  var look = LookBack(landed(["eesnww"]), :drinks)
  expect look.shown.freeze == first_evening.freeze()
    and look.verdict() == :left_par(3)
    and look.lent == 0
  expect not look.seek(-1) and not look.seek(7) and look.seek(6)
  expect look.shown.freeze.land().servings.map(serving => serving.faces)
    == [[4, 5, 6], [4], [3, 3, 5]]
  expect look.shown.freeze.moments_left() == 2
  look.choose(:par)
  expect look.shown.freeze == first_evening.freeze() and look.seek(4) and look.is_at_end()
  expect look.shown.freeze.serves_everyone() and look.shown.freeze.moments_left() == 4
}

test "a course that began with less than par is lent the difference" {
  (spent, lent, budget) = each((56, 3, 12), (54, 1, 12), (53, 0, 12), (52, 0, 13))
  cheese = "ew".repeat(28).first_bytes(spent)
  look = LookBack(landed(["", "", "", "", "", cheese, ""]), :dessert)
  expect look.lent == lent and look.shown.freeze.moments_left() == budget
  expect look.verdict() == :stopped_short(12)
}

test "a bill with no moves can't be looked back at, but the next course can" {
  var evening = json.decode<Evening>(first_version_save)
  evening.resume_time()
  expect LookBack(evening, :drinks) fails CannotLookBack.moves_not_saved
  expect LookBack(evening, :soup).verdict() == :stopped_short(5)
}

test "a forged spill that can't be served is refused" {
  forged = json.encode(landed(["ee"])).replace(`{"total":4}`, `{"total":7}`)
  expect LookBack(json.decode<Evening>(forged), :drinks) fails CannotLookBack.no_par
}

fn at_drinks() -> LookBack { LookBack(landed(["eesnww"]), :drinks) }

test "only a move or a hint replaces an earlier practice" {
  var look = at_drinks()
  expect look.answer(:move(:south)) == :moved([:south])
  look.choose(:yours)
  expect look.seek(6)
  expect look.answer(:move(:north)) == :refused and look.answer(:hint) == :nothing_better(false)
  expect look.answer(:go_to(Tile { x: 4, y: 2 })) == :too_far(5)
  expect look.answer(:go_to(look.shown.freeze.scene.waiter)) == :moved([])
  expect look.answer(:undo) == :undone(:west)
  expect look.track == :yours and look.practice?.moves == spelled("s")
  expect look.answer(:hint) == :done and look.shown.hint?.moves == spelled("w")
  expect look.track == :practice and look.practice?.moves == spelled("eesnw")
}

type Place = Int where 0 <= it <= 6
type Play = move(Direction) | go_to(Tile) | undo | hint | follow

test "from any place on Yours, a practice goes just as the game would have" (
  place: Place,
  plays: List<Play>,
) {
  var look = at_drinks(), evening = first_evening
  expect look.seek(place) and evening.make_all(look.shown.freeze.moves)
  for play in plays {
    asked: Request = match play {
      :move(move) => :move(move)
      :go_to(tile) => :go_to(tile)
      :undo => :undo
      :hint => :hint
      :follow => :move(evening.attempt().hint?.moves[0] else continue)
    }

    expect look.answer(asked) == answer(edit evening, asked)
    expect look.shown.freeze == evening.freeze() and look.shown.hint == evening.attempt().hint
    expect look.shown.withheld == evening.attempt().withheld
    expect look.track == :yours or look.is_at_end()
  }
}
