import ./floor { Tile }
import ./hint_pays { after_following_a_hint, takings_on_resuming }
import ./route { moves_for }
import ./samples {
  first_version_save, half_fee_hinted_save, half_fee_unhinted_save, scattered_scene,
}
import ./scene { Party, Scene }
import ./spill { Spill }
import ./totals

fn gets_a_hint(edit evening: Evening) -> Bool { evening.ask_for_hint() is some(:hint(_)) }

fn play_at_par(edit evening: Evening) {
  hint = suggest(evening.freeze()).as_hint() else panic("no plan was found")
  for move in hint.moves { expect evening.make(move) }
  evening.resume_time()
}

test "playing at par serves all 21 tables, and leaves nine moments" {
  var evening = Evening(each(1, 2, 9999))
  var budgets = List<Int>()
  loop {
    budgets.push(evening.freeze().budget)
    play_at_par(edit evening)
    if not evening.next_course() { break }
  }

  expect budgets == [8, 13, 17, 20, 22, 22, 21]
  expect evening.is_over() and evening.bills().sum(bill => bill.served()) == 21
  expect totals.takings(evening) == totals.tips(evening) + 9
  expect totals.percent_earned(evening) == 100
}

test "tips are only paid once the dice land" {
  var evening = Evening(1)
  for move in suggest(evening.freeze()).as_hint()?.moves else [] { expect evening.make(move) }
  expect totals.takings(evening) == 0 and not evening.next_course()
  evening.resume_time()
  evening.resume_time()
  expect totals.takings(evening) == evening.freeze().spill.full_tips()
}

test "landed dice can't be turned, taken back or hinted at" {
  var evening = Evening(1)
  expect evening.make(:north) or evening.make(:south)
  evening.resume_time()
  expect not evening.make(each(Direction.all))
  expect evening.undo() is none and evening.ask_for_hint() is none
}

test "hints before any move halve the tips of their own course, however many are asked for" {
  var evening = Evening(1)
  expect gets_a_hint(edit evening) and gets_a_hint(edit evening)
  play_at_par(edit evening)
  first = evening.freeze().spill.full_tips()
  expect evening.next_course()
  play_at_par(edit evening)
  expect totals.tips(evening) == first / 2 + evening.freeze().spill.full_tips()
}

const first_evening = Evening(1)

test "a hint takes half of only what it adds to the $36 that was ready" {
  (followed, paid) = each((0, 36), (2, 40))
  var evening = first_evening
  expect evening.make_all([:east, :east]) and gets_a_hint(edit evening)
  for _ in 0..followed { expect evening.make(:west) }
  evening.resume_time()
  expect totals.tips(evening) == paid
}

test "an undo takes back just the last move" {
  var evening = first_evening
  expect evening.make(:east) and evening.make(:south)
  before = copy evening
  expect evening.make(:west) and evening.undo() == :west
  expect evening == before
}

test "a bill keeps the faces that landed, once the next tray is spilled" {
  var evening = first_evening
  expect evening.make(:east) and evening.make(:east)
  evening.resume_time()
  expect evening.next_course()
  expect evening.bills().flat_map(bill => bill.landing.servings.map(serving => serving.faces))
    == [[4, 5, 6], [3], [3, 3, 5]]
}

test "a waiter who has saved all 65 moments can spend every one on dessert" {
  var evening = first_evening
  while evening.course != :dessert {
    evening.resume_time()
    expect evening.next_course()
  }

  for _ in 0..65 { expect evening.make(:north) or evening.make(:south) }
  expect not evening.make(:north) and not evening.make(:south)
}

type Input = move(Direction) | undo | ask | follow

test "whatever the player has done, a hint that's on offer can be followed to its end" (
  inputs: List<Input>,
) {
  var evening = first_evening
  for input in inputs {
    match input {
      :move(move) => _ = evening.make(move)
      :undo => _ = evening.undo()
      :ask => _ = evening.ask_for_hint()
      :follow => if evening.attempt().hint?.moves[0] is some(move) { expect evening.make(move) }
    }

    hint = evening.attempt().hint else continue
    var follower = copy evening
    for move in hint.moves { expect follower.make(move) }
    expect follower.bill().served() == hint.served and follower.attempt().hint is none
  }
}

// Where the waiter stands for each turn that these moves make, and which way he pushes.
fn turns_made(take scene: Scene, moves: [Direction]) -> List<(Tile, Direction)> {
  var turns = List<(Tile, Direction)>()
  for move in moves {
    if scene.pushed_by(move) is not none { turns.push((scene.waiter, move)) }
    scene = scene.after(move) else panic("these moves leave the floor")
  }

  turns
}

// A slow model of a hint, which remembers only its turns, and clicks its way to each of them.
fn clicks_through(take scene: Scene, turns: [(Tile, Direction)]) -> List<Direction> {
  var moves = List<Direction>()
  for (tile, turn) in turns {
    leg = (moves_for(scene, tile) else panic("the way is barred")) + [turn]
    scene = scene.after_all(leg) else panic("these moves leave the floor")
    moves.extend(leg)
  }

  moves
}

fn at_soup() -> Evening {
  var evening = first_evening
  _ = evening.make_all([:east, :east, :west, :west])
  evening.resume_time()
  _ = evening.next_course()
  evening
}

const first_soup = at_soup()

type Dawdles = Int where 0 <= it <= 3

test "a hint is a click's walk to each of its turns, and is on offer whenever that fits" (
  dawdles: Dawdles,
  inputs: List<Input>,
) {
  // The soup's first hint has seven moments to spare, and these steps use some of them up.
  var evening = first_soup
  for _ in 0..dawdles { expect evening.make_all([:west, :east]) }
  var turns = List<(Tile, Direction)>()
  for input in [Input.ask] + inputs {
    was = copy evening.freeze().scene
    suggested = evening.attempt().hint?.moves[0]
    match input {
      :move(move) => _ = evening.make(move)
      :undo => _ = evening.undo()
      :ask => if evening.ask_for_hint() is some(:hint(hint)) { turns = turns_made(was, hint.moves) }
      :follow => _ = evening.make(suggested else continue)
    }

    now = evening.freeze().scene
    if now.dice != was.dice {
      is_followed = input != :undo and suggested == evening.freeze().moves.last()
      if is_followed { _ = turns.remove(0) } else { turns.clear() }
    }

    moves = clicks_through(now, turns)
    is_offered = 1 <= moves.size <= evening.freeze().moments_left()
    expect evening.attempt().hint?.moves == if is_offered { some(moves) } else { none }
    expect reloaded(evening) == evening
  }
}

fn reloaded(evening: Evening) -> Evening? { json.try_decode<Evening>(json.encode(evening)) }

// `think` makes the next move of the best plan, without asking for it.
type Play = move(Direction) | think | undo | ask | reload | go_on

test "a course pays in full up to the most that was ready before its first hint, and half above" (
  plays: List<Play>,
) {
  var evening = first_evening
  var found_alone = 0, has_had_hint = false
  for play in plays {
    match play {
      :move(move) => _ = evening.make(move)
      :think => if suggest(evening.freeze()).as_hint() is some(hint) {
        expect evening.make(hint.moves[0])
      }
      :undo => _ = evening.undo()
      :ask => if gets_a_hint(edit evening) { has_had_hint = true }
      :reload => evening = reloaded(evening) else panic("an honest save was refused")
      :go_on => if evening.course == :drinks {
        evening.resume_time()
        expect evening.next_course()
        (found_alone, has_had_hint) = (0, false)
      }
    }

    ready = evening.freeze().spill.tips(evening.freeze().scene)
    if not has_had_hint { found_alone = max(found_alone, ready) }
    var resumed = copy evening
    resumed.resume_time()
    expect totals.tips(resumed) - totals.tips(evening)
      == if ready <= found_alone { ready } else { (found_alone + ready) / 2 }
  }
}

// A dessert in any room, which has only its own nine moments. Two tables offer $8, and one $22.
fn scattered_dessert(seed: Int) -> Evening {
  room = scattered_scene(seed)
  var dice = copy room.dice
  for i, edit hanging in dice { hanging.party = Party.all[min(i, 2)] }
  start = Scene.arrange(room.waiter, dice) else panic("the dice haven't moved")
  freeze = Freeze(Spill { start, orders: [:total(3), :odds, :total(17)] }, Course.dessert.allowance)
  earlier = Course.all[..Int(Course.dessert)].map(course => {
    var spent = Freeze(freeze.spill, course.allowance)
    for _ in 0..course.allowance { expect spent.make(:north) or spent.make(:south) }
    Bill(course, spent, false, 0)
  })

  Evening { number: 1, course: :dessert, in_play: Flat(Attempt(freeze)), earlier }
}

// A slow model, which walks the real evening to every room that it can reach, and resumes time in
// each. It gives the highest tips that also raise the takings, and the fewest moves that earn them.
fn best_paying_plan(evening: Evening) -> (Int, Int)? {
  (spill, to_beat) = (evening.freeze().spill, takings_on_resuming(evening))
  var hinted = Evening { ..evening, is_hinted: true, noted_tips: evening.own_tips() }
  var seen = Set.of([evening.freeze().scene]), plans = Deque<Freeze>(), best: (Int, Int)? = none
  plans.push_back(evening.freeze())
  while plans.pop_front() is some(plan) {
    tips = spill.tips(plan.scene)
    hinted.in_play = Flat(Attempt(plan))
    if tips > (best?.0 else 0) and takings_on_resuming(hinted) > to_beat {
      best = (tips, plan.moves.size)
    }

    for move in Direction.all {
      var next = copy plan
      if not next.make(move) or seen.has(next.scene) { continue }
      seen.add(next.scene)
      plans.push_back(next)
    }
  }

  best
}

type FoundAlone = Int where 0 <= it <= 19
type Tries = List<Input> where it.size <= 6

test "a dessert's hint is the shortest way to the highest tips that raise what's taken home" (
  seed: Int,
  found_alone: FoundAlone,
  inputs: Tries,
) {
  set_time_limit(120s)
  var evening = Evening { ..scattered_dessert(seed), noted_tips: 2 * found_alone }
  for input in inputs + [Input.ask] {
    match input {
      :move(move) => _ = evening.make(move)
      :undo => _ = evening.undo()
      :follow => _ = evening.make(evening.attempt().hint?.moves[0] else continue)
      :ask => {
        (followed, was) = (after_following_a_hint(evening), copy evening.freeze())
        expect followed.map(end => (was.spill.tips(end.freeze().scene), end.freeze().moves.size))
          == best_paying_plan(evening)
        _ = evening.ask_for_hint()
      }
    }
  }
}

test "an honest save is read back at every point of an evening" {
  var evening = Evening(2)
  loop {
    expect reloaded(evening) == evening and gets_a_hint(edit evening)
    while evening.attempt().hint?.moves[0] is some(move) {
      expect reloaded(evening) == evening and evening.make(move)
    }

    evening.resume_time()
    expect reloaded(evening) == evening
    if not evening.next_course() { break }
  }
}

test "a save from the first version can be played on" {
  var evening = json.decode<Evening>(first_version_save)
  expect totals.tips(evening) == 36 and evening.attempt().hint?.moves.size == 5
  play_at_par(edit evening)
  expect evening.next_course() and reloaded(evening).map(totals.tips) == 56
}

test "a course that was hinted under the old fee still pays half, as does its bill" {
  var evening = json.decode<Evening>(half_fee_hinted_save)
  expect totals.tips(evening) == 22 and evening.next_course()
  text = json.encode(evening)
  expect text.contains(`"own_tips":0,`)
  expect totals.tips(json.decode<Evening>(text.replace(`"own_tips":0,`, ""))) == 22
}

test "in an old save with no hint, the own tips are the most that its moves had ready" {
  var evening = json.decode<Evening>(half_fee_unhinted_save)
  expect evening.bill().tips() == 16 and evening.own_tips() == 36
  for _ in 0..3 { expect evening.undo() == :east }
  expect reloaded(evening)?.own_tips() == 36
}

test "even without its moves, a bill needs three tables, seven dice and its true cost" {
  (honest, forged) = each(
    (`"faces":[3]`, `"faces":[1,1,1,1]`),
    (`"faces":[3]`, `"faces":[]`),
    (`"party":"gold","order"`, `"party":"ruby","order"`),
    (`"spent":2`, `"spent":0`),
  )
  expect first_version_save.contains(honest)
  expect json.try_decode<Evening>(first_version_save.replace(honest, forged)) is none
}

test "a save is refused if its bill isn't what was played, or its hint isn't true" {
  var evening = first_evening
  expect evening.make(:east) and evening.make(:east)
  evening.resume_time()
  expect evening.next_course() and gets_a_hint(edit evening)
  text = json.encode(evening)
  (honest, forged) = each(
    (`"faces":[3]`, `"faces":[4]`),
    (`"order":{"total":4}`, `"order":{"total":3}`),
    (`"unused":6`, `"unused":8`),
    (`"moves":["east","east"]`, `"moves":["west","west"]`),
    (`"served":3`, `"served":2`),
    (`"is_hinted":true`, `"is_hinted":false`),
    (`"has_landed":false`, `"has_landed":true`),
  )
  expect text.contains(honest)
  expect json.try_decode<Evening>(text.replace(honest, forged)) is none
}

// The drinks' first hint, after five steps that leave it two moments short.
fn with_hint_withheld() -> Evening {
  var evening = first_evening
  expect gets_a_hint(edit evening) and evening.make_all([:south, :north, :south, :north, :south])
  expect evening.attempt().hint is none and evening.attempt().withheld?.moves.size == 5
  evening
}

test "a withheld hint is ended by any turn, even its own, and by resuming time" {
  var evening = with_hint_withheld()
  if each(true, false) { expect evening.make_all([:north, :east]) } else { evening.resume_time() }
  while evening.undo() is not none {}
  expect evening.attempt().hint is none and evening.attempt().withheld is none
}

test "a save is refused if it offers a hint that doesn't fit, or withholds one that isn't true" {
  text = json.encode(with_hint_withheld())
  (honest, forged) = each(
    (`"withheld":`, `"hint":`),
    (`"served":3`, `"served":2`),
    (`"is_hinted":true`, `"is_hinted":false`),
  )
  expect text.contains(honest)
  expect json.try_decode<Evening>(text.replace(honest, forged)) is none
}
