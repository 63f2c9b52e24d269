// What the tests share: a small room in which the answers can be worked out by hand, and the saves
// that earlier versions wrote.
import random
import ./die { Die, orientations }
import ./floor { Direction, Tile, all_tiles }
import ./scene { Hanging, Party, Scene }
import ./spill { Spill }

// Every die has 1 on top, 2 to the south and 3 to the east, and w is the waiter. A and B are the
// ruby table's, C and D the gold table's, and the rest the jade table's.
//
//     A B C . .
//     w . . D .
//     . . . . .
//     . E . . F
//     . . . G .
pub fn sample_scene() -> Scene {
  dice: List<Hanging> = [
    hang(0, 0, :ruby), hang(1, 0, :ruby), hang(2, 0, :gold), hang(3, 1, :gold),
    hang(1, 3, :jade), hang(4, 3, :jade), hang(3, 4, :jade),
  ]
  Scene.arrange(Tile { x: 0, y: 1 }, dice) else panic("the sample's dice overlap")
}

fn hang(x: Int, y: Int, party: Party) -> Hanging {
  Hanging { tile: Tile { x, y }, party, die: Die() }
}

// Ruby wants a total of 4, for $12, gold a total of 6, for $12, and jade a total of 7, for $16.
pub fn sample_spill() -> Spill {
  Spill { start: sample_scene(), orders: [:total(4), :total(6), :total(7)] }
}

// Any room at all, with the sample's tables. Its dice may wall the waiter in.
pub fn scattered_scene(seed: Int) -> Scene {
  var rng = random.new(seed)
  tiles = rng.sample(all_tiles, 8)
  var dice = copy sample_scene().dice
  for i, edit hanging in dice {
    hanging.tile = tiles[i]
    hanging.die = orientations[rng.below(orientations.size)]
  }

  Scene.arrange(tiles[7], dice) else panic("the tiles all differ")
}

// A move for each letter, which is the first of a direction's name.
pub fn spelled(letters: Str) -> List<Direction> {
  letters.bytes.map(letter => {
    Direction.all.first_where(move => move.name[0] == letter) else panic("no such direction")
  })
}

// Evening 1, one move into a hint for the soup, after earning $36 for the drinks.
pub const first_version_save: Str = embed "golden/first_version.json"

// These were saved in evening 1's drinks, when a hint cost half of all the tips. One landed after
// east, east, a hint, west, west. The other went east three times, and took no hint.
pub const half_fee_hinted_save: Str = embed "golden/half_fee_hinted.json"
pub const half_fee_unhinted_save: Str = embed "golden/half_fee_unhinted.json"

// Evening 1's drinks, after south, north, south, north, a hint and south, which withheld it.
pub const withheld_hint_save: Str = embed "golden/withheld_hint.json"
