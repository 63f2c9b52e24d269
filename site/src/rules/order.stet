// The combinations that guests ask for, and what they tip for them.
import json { Json }
import ./die { Face }

pub type Order = total(Int) | odds | evens | alike | run | two_pairs | full_house
pub Order is Json

// The order of the faces doesn't matter.
pub fn Order.is_met_by(self, faces: [Face]) -> Bool {
  sorted = faces.sorted()
  match self {
    :total(sum) => sorted.sum() == sum
    :odds => sorted.all(face => face % 2 == 1)
    :evens => sorted.all(face => face % 2 == 0)
    :alike => sorted.first() == sorted.last()
    :run => every i in 1..sorted.size { sorted[i] == sorted[i - 1] + 1 }
    :two_pairs => sorted is [a, b, c, d] and a == b and b != c and c == d
    :full_house => sorted is [a, b, c, d, e] and a == b and d == e and a != e and (c == a or c == e)
  }
}

// In dollars. With three dice or more, sets and runs pay more than totals, odds and evens. Every
// tip is even, so that it can be halved.
pub table tip_for(order: Order, dice: Size) -> Int {
  :alike      | 3 => 28
  :alike      | 4 => 44
  :run        | 3 => 20
  :run        | 4 => 30
  :run        | 5 => 40
  :full_house | _ => 38
  :two_pairs  | _ => 26
  _           | 1 => 8
  _           | 2 => 12
  _           | 3 => 16
  _           | _ => 22
}

pub proof fn every_tip_can_be_halved(order: Order, dice: Size) {
  claim tip_for(order, dice) > 0 and tip_for(order, dice) % 2 == 0
}

// What the guests call it, when they're waiting for this many dice.
pub fn Order.title(self, dice: Size) -> Text {
  match self {
    :total(sum) => if dice == 1 { "A single {sum}" } else { "A total of {sum}" }
    :odds => "All odd"
    :evens => "All even"
    :alike => if dice == 2 { "A pair" } else { "{dice} of a kind" }
    :run => "A run of {dice}"
    :two_pairs => "Two pairs"
    :full_house => "A full house"
  }
}

pub fn Order.explanation(self, dice: Size) -> Text {
  match self {
    :total(sum) => if dice == 1 { "Just a {sum} on top" } else { "The tops add up to {sum}" }
    :odds => "Each is 1, 3 or 5"
    :evens => "Each is 2, 4 or 6"
    :alike => "The same number on each"
    :run => "Like {List.filled_by(dice, i => "{i + 2}").join("-")}, in any order"
    :two_pairs => "Two different pairs"
    :full_house => "Three of one, two of another"
  }
}
