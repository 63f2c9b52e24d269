// What a plan has to gain, if it's to be worth suggesting.
import ./bill { after_fee }

// Usually any rise in the tips will do. When the evening's takings are at stake, what's left of it
// after the fee has to be more than a dollar for each move.
pub type Stakes = tips | takings(own_tips: Int)

// Whether it's worth this many moves to go from the tips that are ready to these.
pub fn Stakes.is_gain(self, ready: Int, tips: Int, moves: Int) -> Bool {
  match self {
    :tips => tips > ready
    :takings(own_tips) => after_fee(tips, own_tips) - moves > after_fee(ready, own_tips)
  }
}
