import math { tau }
import ../rules/spill { Serving }
import ./brush { Brush }
import ./frame { Frame, there_and_back }
import ./seating { table_of }
import ./space { up }

// A table that got its order tosses coins to the waiter, one after another.
pub fn draw_coins(brush: Brush, serving: Serving, frame: Frame) {
  count = serving.tip() / 4
  for coin in 0..count {
    flight = 2.0 * frame.reaction - F64(coin) / F64(count)
    if not (0.0 < flight < 1.0) { continue }
    level = table_of(serving.party).part_way_to(frame.waiter.spot + up * 0.7, flight)
    point = (level + up * (1.2 * there_and_back(flight))).seen()
    width = 2.0 + 8.0 * (tau * flight).cos().abs()
    brush.oval("#b9801f", point.x, point.y, width + 2.0, 12)
    brush.oval("#ffe07a", point.x, point.y, width, 10)
  }
}
