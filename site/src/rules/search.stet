// Looks for the best moves, breadth first. It's only proved to end, so whoever uses a plan checks
// it against the rules.
import ./die { Die, Face, orientations }
import ./floor { Direction, Tile, all_tiles }
import ./scene { Party, Scene, dice_count }
import ./spill { Serving, Spill }
import ./stakes { Stakes }

// This keeps a search short enough that the page doesn't seem to hang.
const max_positions = 400_000

// A search visits too many scenes to copy each one, so it packs them into numbers. The lowest digit
// is the waiter's tile, and then each die has a digit, which is its place in `orientations`.
type Position = Int

const place_values: List<Int> =
  List.filled_by(dice_count, i => all_tiles.size * orientations.size.pow(i))

// The digit that a die has after a turn, by its old digit and then by direction.
const digit_after: List<List<Int>> =
  orientations.map(die => Direction.all.map(direction => digit_of(die.tipped(direction))))

fn digit_of(die: Die) -> Int {
  orientations.find(die) else panic("a die lies in one of 24 ways")
}

fn digit_in(position: Position, die: Int) -> Int {
  position / place_values[die] % orientations.size
}

fn pack(scene: Scene) -> Position {
  var position = scene.waiter.index()
  for i, hanging in scene.dice { position += digit_of(hanging.die) * place_values[i] }
  position
}

// What a move does from some tile. Dice never change places, so this is worked out just once.
type Effect = blocked | step(change: Int) | turn(dice: List<Int>)

fn effect_of(scene: Scene, tile: Tile, move: Direction) -> Effect {
  ahead = tile.toward(move) else return :blocked
  if scene.die_at(ahead) is none { return :step(ahead.index() - tile.index()) }
  :turn(List.filled_by(dice_count, i => i).filter(i => scene.dice[i].turns_with(ahead)))
}

// One table's dice, and its tip for each way that their tops can read, as a number in base six.
type Tariff { dice: List<Int>, tips: List<Int> }

fn Tariff.new(spill: Spill, party: Party) -> Tariff {
  dice = List.filled_by(dice_count, i => i).filter(i => spill.start.dice[i].party == party)
  tips = List.filled_by(6.pow(dice.size), tops => {
    faces = List.filled_by(dice.size, i => Face(tops / 6.pow(i) % 6 + 1))
    Serving { party, order: spill.orders[Int(party)], faces }.tip()
  })

  Tariff { dice, tips }
}

// This reads the dice in the opposite order to `new`, which makes no difference to any guest.
fn Tariff.tip_at(self, position: Position) -> Int {
  var tops = 0
  for die in @dice {
    tops = tops * 6 + orientations[digit_in(position, die)].top - 1
  }

  @tips[tops]
}

// A position that was reached by making `move` from the visit numbered `from`.
type Visit { position: Position, depth: Int = 0, from: Int = 0, move: Direction = :north }

spec fn leads_back(visits: [Visit]) -> Bool {
  every i in 1..visits.size { 0 <= visits[i].from < i }
}

// A plan that's cut short is only the best among those that were tried.
pub data Plan { moves: List<Direction>, is_cut_short: Bool }

// The shortest way to the highest tips that `limit` moves can earn, among the plans that are a gain
// on standing still. It has no moves if there are none.
pub fn best_plan(
  spill: Spill,
  scene: Scene,
  limit: Size,
  stakes: Stakes = :tips,
  positions: Size = max_positions,
) -> Plan {
  claim terminates

  effects = all_tiles.map(tile => Direction.all.map(move => effect_of(scene, tile, move)))
  tariffs = Party.all.map(party => Tariff(spill, party))
  (ready, full_tips) = (spill.tips(scene), spill.full_tips())

  // There's no use in looking further than even the full tips would pay for.
  var deepest = limit
  while deepest > 0 and not stakes.is_gain(ready, full_tips, deepest) { deepest -= 1 }

  var visits: List<Visit> = [Visit { position: pack(scene) }]
  var seen = Set.of([pack(scene)])
  var best = 0, best_tips = ready, from = 0

  while from < visits.size < positions and visits[from].depth < deepest and best_tips < full_tips {
    invariant leads_back(visits) and from >= 0

    (start, depth) = (visits[from].position, visits[from].depth + 1)
    for move in Direction.all {
      position = apply(effects[start % all_tiles.size][Int(move)], start, move)
      if seen.has(position) { continue }
      seen.add(position)
      tips = tariffs.sum(tariff => tariff.tip_at(position))
      if tips > best_tips and stakes.is_gain(ready, tips, depth) {
        (best, best_tips) = (visits.size, tips)
      }

      visits.push(Visit { position, depth, from, move })
    }

    from += 1
  }

  has_more_to_try = from < visits.size and visits[from].depth < deepest
  Plan { moves: moves_to(visits, best), is_cut_short: has_more_to_try and best_tips < full_tips }
}

fn apply(effect: Effect, position: Position, move: Direction) -> Position {
  match effect {
    :blocked => position
    :step(change) => position + change
    :turn(dice) => position + dice.sum(die => {
      digit = digit_in(position, die)
      (digit_after[digit][Int(move)] - digit) * place_values[die]
    })
  }
}

fn moves_to(visits: [Visit], last: Int) -> List<Direction> {
  proved require leads_back(visits)

  var moves = List<Direction>(), at = last
  while at > 0 {
    decreases at

    moves.push(visits[at].move)
    at = visits[at].from
  }

  moves.reversed()
}
