// What a plan has to gain, if it's to be worth suggesting.

// Usually any rise in the tips will do. When the evening's takings are at stake, what's left of it
// after the fee has to be more than a dollar for each move.
pub type Stakes = tips | takings(own_tips: Int)

// What a hinted course pays, if this much lands.
pub fn after_fee(landed: Int, own_tips: Int) -> Int {
  if landed > own_tips { (landed + own_tips) / 2 } else { landed }
}

// Whether it's worth this many moves to go from the tips that are ready to these.
pub fn Stakes.is_gain(self, ready: Int, tips: Int, moves: Int) -> Bool {
  match self {
    :tips => tips > ready
    :takings(own_tips) => after_fee(tips, own_tips) - moves > after_fee(ready, own_tips)
  }
}
