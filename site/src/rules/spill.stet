// One spill of the tray: where the dice froze, and what each table is hoping for.
import json { Json }
import ./die { Face }
import ./order { Order, tip_for }
import ./scene { Party, Scene }

pub data Spill { start: Scene, orders: [Order; 3] }
pub Spill is Json

// What lands on one table.
pub data Serving { key party: Party, order: Order, faces: List<Face> }
pub Serving is Json

pub fn Serving.is_wanted(self) -> Bool { @order.is_met_by(@faces) }

pub fn Serving.offer(self) -> Int { tip_for(@order, @faces.size) }

pub fn Serving.tip(self) -> Int {
  // A table tips if it gets its order, and not otherwise.
  claim result == if @order.is_met_by(@faces) { tip_for(@order, @faces.size) } else { 0 }
  claim (result > 0) == @is_wanted()

  if @is_wanted() { @offer() } else { 0 }
}

// What each table would get if the dice fell as they are in this scene.
pub fn Spill.servings(self, scene: Scene) -> List<Serving> {
  Party.all.map(party => Serving { party, order: @orders[Int(party)], faces: scene.tops(party) })
}

pub fn Spill.tips(self, scene: Scene) -> Int { @servings(scene).sum(serving => serving.tip()) }

// The tips for serving every table.
pub fn Spill.full_tips(self) -> Int { @servings(@start).sum(serving => serving.offer()) }
