// A frozen second, in which the waiter spends a budget of moments, and the landing that ends it.
import json { Json }
import ./floor { Direction }
import ./scene { Party, Scene, dice_count }
import ./spill { Serving, Spill }

pub type Freeze {
  pub readonly spill: Spill,
  pub readonly budget: Size,
  pub readonly moves: List<Direction>,
  pub readonly scene: Scene,
}
  // Each step and each turn costs one moment, and the waiter is never in debt.
  claim @moves.size <= @budget
  // Nothing in the room has changed except by the moves that he has paid for.
  claim @spill.start.after_all(@moves) == @scene

pub Freeze is Json

pub fn Freeze.new(spill: Spill, budget: Size) -> Freeze {
  Freeze { spill, budget, moves: [], scene: spill.start }
}

pub fn Freeze.moments_left(self) -> Size {
  claim result + @moves.size == @budget

  @budget - @moves.size
}

// Returns false if there's no moment left, or the move would leave the floor.
pub fn Freeze.make(edit self, move: Direction) -> Bool {
  claim result == (old @moments_left() > 0 and old @scene.after(move) is not none)
  claim if result {
    @moments_left() == old @moments_left() - 1 and old @scene.after(move) == @scene
  }

  claim if not result { identical(self, old self) }

  if @moments_left() == 0 { return false }
  @scene = @scene.after(move) else return false
  @moves.push(move)
  true
}

// Takes back all but the first `count` moves, and refunds their moments.
pub fn Freeze.rewind_to(edit self, count: Size) {
  require count <= @moves.size
  claim @moves == old @moves[..count] and @budget == old @budget

  @moves.truncate(count)
  @scene = @spill.start.after_all(@moves) else panic("a move that was made can be made again")
}

pub data Landing { servings: List<Serving>, spent: Size, unused: Size }
pub Landing is Json

pub fn Freeze.land(self) -> Landing {
  // Each table gets its own dice, showing exactly the faces that were left on top.
  claim result.servings.map(serving => serving.party) == Party.all
  claim every serving in result.servings {
    serving.faces == @scene.dice
      .filter(hanging => hanging.party == serving.party)
      .map(hanging => hanging.die.top)
  }

  claim every serving in result.servings { serving.order == @spill.orders[Int(serving.party)] }
  claim result.servings.sum(serving => serving.faces.size) == dice_count
  claim result.spent == @moves.size and result.spent + result.unused == @budget

  Landing { servings: @spill.servings(@scene), spent: @moves.size, unused: @moments_left() }
}
