// A frozen second, in which the waiter spends a budget of moments, and the landing that ends it.
import json { Json }
import ./floor { Direction }
import ./scene { Party, Scene, dice_count, replayed, stays_on_floor }
import ./spill { Serving, Spill }

pub type Freeze {
  pub readonly spill: Spill,
  pub readonly budget: Size,
  pub readonly moves: List<Direction>,
  pub readonly scene: Scene,
}
  // Each step and each turn costs one moment, and the waiter is never in debt.
  claim @moves.size <= @budget
  // Nothing in the room has changed except by the moves that he has paid for.
  claim @spill.start.after_all(@moves) == @scene

pub Freeze is Json

pub fn Freeze.new(spill: Spill, budget: Size) -> Freeze {
  Freeze { spill, budget, moves: [], scene: spill.start }
}

pub fn Freeze.moments_left(self) -> Size {
  claim result + @moves.size == @budget

  @budget - @moves.size
}

// Returns false if there's no moment left, or the move would leave the floor.
pub fn Freeze.make(edit self, move: Direction) -> Bool {
  claim result == (old @moments_left() > 0 and old @scene.after(move) is not none)
  claim if result {
    @moments_left() == old @moments_left() - 1 and old @scene.after(move) == @scene
  }

  claim if not result { identical(self, old self) }

  if @moments_left() == 0 { return false }
  @scene = @scene.after(move) else return false
  @moves.push(move)
  true
}

// Takes back all but the first `count` moves, and refunds their moments.
pub fn Freeze.rewind_to(edit self, count: Size) {
  require count <= @moves.size
  claim @moves == old @moves[..count] and @budget == old @budget

  @moves.truncate(count)
  @scene = @spill.start.after_all(@moves) else panic("a move that was made can be made again")
}

// The same moves, with a budget of at least this many moments.
pub fn Freeze.topped_up_to(self, moments: Size) -> Freeze {
  Freeze { ..self, budget: max(@budget, moments) }
}

pub fn Freeze.tables_ready(self) -> Size {
  @spill.servings(@scene).count(serving => serving.is_wanted())
}

pub fn Freeze.serves_everyone(self) -> Bool {
  @spill.servings(@scene).all(serving => serving.is_wanted())
}

// The most tips that were ready at one time, along the moves that still stand.
pub fn Freeze.most_ready(self) -> Int {
  claim result == most_ready_along(@spill, @moves)
  claim result >= @spill.tips(@scene)

  var scene = copy @spill.start
  var most = @spill.tips(scene)
  for made, move in @moves {
    invariant replayed(@spill.start, @moves[..made]) == scene

    proof stays_on_floor(@spill.start, @moves, made + 1)
    scene = scene.after(move) else panic("a move that was made can be made again")
    most = max(most, @spill.tips(scene))
  }

  most
}

pub spec fn most_ready_along(spill: Spill, moves: [Direction]) -> Int {
  end = replayed(spill.start, moves) else return 0
  if moves.is_empty() { return spill.tips(end) }
  max(spill.tips(end), most_ready_along(spill, moves[..moves.size - 1]))
}

pub data Landing { servings: List<Serving>, spent: Size, unused: Size }
pub Landing is Json

pub fn Freeze.land(self) -> Landing {
  // Each table gets its own dice, showing exactly the faces that were left on top.
  claim result.servings.map(serving => serving.party) == Party.all
  claim every serving in result.servings {
    serving.faces == @scene.dice
      .filter(hanging => hanging.party == serving.party)
      .map(hanging => hanging.die.top)
  }

  claim every serving in result.servings { serving.order == @spill.orders[Int(serving.party)] }
  claim result.servings.sum(serving => serving.faces.size) == dice_count
  claim result.spent == @moves.size and result.spent + result.unused == @budget

  Landing { servings: @spill.servings(@scene), spent: @moves.size, unused: @moments_left() }
}
