// The frozen room: where the waiter and the dice are, and what a step or a turn changes.
import json { Json }
import ./die { Die, Face }
import ./floor { Direction, Tile }

pub const dice_count = 7

// The guests at one table. Each die is falling toward one party, and has its color.
pub table Party | title: Str {
  ruby          | "Ruby"
  gold          | "Gold"
  jade          | "Jade"
}

pub Party is Json

// The player knows each die by a letter.
pub fn letter(die: Int) -> Text { "{Char(u8('A' + die))}" }

pub data Hanging { tile: Tile, party: Party, die: Die }
pub Hanging is Json

pub type Scene { pub readonly waiter: Tile, pub readonly dice: List<Hanging> }
  claim is_well_placed(@waiter, @dice)

pub Scene is Json

// There are seven dice, and no tile holds two things.
fn is_well_placed(waiter: Tile, dice: [Hanging]) -> Bool {
  dice.size == dice_count and every later in 0..dice.size {
    dice[later].tile != waiter
      and every earlier in 0..later { dice[earlier].tile != dice[later].tile }
  }
}

pub fn Scene.arrange(waiter: Tile, take dice: List<Hanging>) -> Scene? {
  if not is_well_placed(waiter, dice) { return none }
  Scene { waiter, dice }
}

// The position in `dice` of the die that hangs over this tile.
pub fn Scene.die_at(self, tile: Tile) -> Size? { @dice.find_where(hanging => hanging.tile == tile) }

// The die that this move would tip, unless it's a step.
pub fn Scene.pushed_by(self, move: Direction) -> Size? { @die_at(try @waiter.toward(move)) }

// Whether this die turns when the waiter pushes the one over that tile.
pub fn Hanging.turns_with(self, pushed: Tile) -> Bool { @tile == pushed or @tile.touches(pushed) }

// The scene after the waiter moves in this direction. That's a step if the next tile is free, and a
// quarter turn if a die hangs over it. It's none at the edge of the floor.
pub fn Scene.after(self, move: Direction) -> Scene? {
  claim match (@waiter.toward(move), result) {
    (some(ahead), some(next)) => if @dice.any(hanging => hanging.tile == ahead) {
      next.waiter == @waiter and every i, hanging in @dice {
        next.dice[i]
          == if (hanging.tile.x - ahead.x).abs() + (hanging.tile.y - ahead.y).abs() <= 1 {
            Hanging { ..hanging, die: hanging.die.tipped(move) }
          } else {
            hanging
          }
      }
    } else {
      next.waiter == ahead and next.dice == @dice
    }
    (none, none) => true
    else => false
  }

  ahead = try @waiter.toward(move)
  if @die_at(ahead) is none { return Scene { waiter: ahead, dice: copy @dice } }
  Scene { waiter: @waiter, dice: @dice.map(hanging => hanging.after_push(ahead, move)) }
}

fn Hanging.after_push(self, pushed: Tile, move: Direction) -> Hanging {
  if @turns_with(pushed) { Hanging { ..self, die: @die.tipped(move) } } else { self }
}

// The scene after all of these moves, or none if one of them would leave the floor.
pub fn Scene.after_all(self, moves: [Direction]) -> Scene? {
  claim result == replayed(self, moves)

  var scene: Scene? = self
  for made, move in moves {
    invariant scene == replayed(self, moves[..made])

    scene = scene?.after(move)
  }

  scene
}

// Each of these moves, with the scene that it's made from, for as long as they stay on the floor.
pub fn Scene.along(self, moves: [Direction]) -> List<(Scene, Direction)> {
  claim if replayed(self, moves) is not none { result.size == moves.size }
  claim every made, (scene, move) in result {
    moves.get(made) == move and replayed(self, moves[..made]) == scene
  }

  var legs = List<(Scene, Direction)>(), scene = copy self
  for made, move in moves {
    invariant legs.size == made and replayed(self, moves[..made]) == scene

    proof if replayed(self, moves) is not none { stays_on_floor(self, moves, made + 1) }
    next = scene.after(move)
    legs.push((scene, move))
    scene = next else break
  }

  legs
}

pub spec fn replayed(start: Scene, moves: [Direction]) -> Scene? {
  last = moves.last() else return start
  replayed(start, moves[..moves.size - 1])?.after(last)
}

// Where the waiter stands for each turn that these moves make, and which way he pushes.
pub spec fn turns_in(start: Scene, moves: [Direction]) -> [(Tile, Direction)] {
  first = moves.first() else return []
  next = start.after(first) else return []
  later = turns_in(next, moves[1..])
  if start.pushed_by(first) is none { later } else { [(start.waiter, first)] + later }
}

// Making the first move, and then the rest, is making them all.
pub proof fn first_then_rest(start: Scene, next: Scene, moves: [Direction]) {
  claim if moves.size > 0 and start.after(moves[0]) == next {
    replayed(next, moves[1..]) == replayed(start, moves)
  }

  if moves.size > 1 { first_then_rest(start, next, moves[..moves.size - 1]) }
}

// Moves that end on the floor were on it all the way.
pub proof fn stays_on_floor(start: Scene, moves: [Direction], count: Size) {
  require count <= moves.size and replayed(start, moves) is not none
  claim replayed(start, moves[..count]) is not none

  if count < moves.size { stays_on_floor(start, moves[..moves.size - 1], count) }
}

// The faces that would land on this party's table if time resumed now.
pub fn Scene.tops(self, party: Party) -> List<Face> {
  @dice.filter(hanging => hanging.party == party).map(hanging => hanging.die.top)
}

// The tiles of each pair of dice that touch.
pub fn Scene.contacts(self) -> List<(Tile, Tile)> {
  var pairs = List<(Tile, Tile)>()
  for i, later in @dice {
    for earlier in @dice[..i] {
      if earlier.tile.touches(later.tile) { pairs.push((earlier.tile, later.tile)) }
    }
  }

  pairs
}
