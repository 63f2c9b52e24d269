// Goes through every throw of this many dice, and counts those that meet the order.
fn ways(order: Order, dice: Size) -> Int {
  var count = 0
  for throw in 0..6.pow(dice) {
    faces = List.filled_by(dice, i => Face(throw / 6.pow(i) % 6 + 1))
    if order.is_met_by(faces) { count += 1 }
  }

  count
}

test "each order is met by as many throws as counting says" {
  expect ways(:total(4), 1) == 1
  expect ways(:total(7), 2) == 6
  expect ways(:total(10), 3) == 27
  expect ways(:odds, 3) == 27 and ways(:evens, 4) == 81
  expect ways(:alike, 2) == 6 and ways(:alike, 4) == 6
  expect ways(:run, 3) == 24 and ways(:run, 4) == 72 and ways(:run, 5) == 240
  expect ways(:two_pairs, 4) == 90
  expect ways(:full_house, 5) == 300
}

// The orders as a guest would put them, by how many dice show each number.
fn is_plainly_met(order: Order, faces: [Face]) -> Bool {
  shown = [1, 2, 3, 4, 5, 6].filter(number => faces.any(face => face == number))
  groups = shown.map(number => Int(faces.count(face => face == number)))
  match order {
    :total(sum) => faces.sum() == sum
    :odds => shown.all(number => number is 1 | 3 | 5)
    :evens => shown.all(number => number is 2 | 4 | 6)
    :alike => shown.size == 1
    :run => shown.size == faces.size and shown.last() == shown[0] + faces.size - 1
    :two_pairs => groups is [2, 2]
    :full_house => groups is [2, 3] | [3, 2]
  }
}

test "every throw of up to five dice meets just the orders that it should" {
  dice = each(1..=5)
  for throw in 0..6.pow(dice) {
    faces = List.filled_by(dice, i => Face(throw / 6.pow(i) % 6 + 1))
    for order in [Order.total(3 * dice), :odds, :evens, :alike, :run, :two_pairs, :full_house] {
      expect order.is_met_by(faces) == is_plainly_met(order, faces)
    }
  }
}

test "near misses aren't served" {
  expect Order.odds.is_met_by([5, 1, 5]) and not Order.odds.is_met_by([5, 1, 4])
  expect Order.evens.is_met_by([2, 6, 4]) and not Order.evens.is_met_by([2, 3, 4])
  expect Order.run.is_met_by([4, 2, 3]) and not Order.run.is_met_by([5, 6, 1])
  expect Order.two_pairs.is_met_by([3, 5, 3, 5]) and not Order.two_pairs.is_met_by([3, 3, 3, 3])
  expect Order.full_house.is_met_by([2, 6, 2, 6, 6])
  expect not Order.full_house.is_met_by([2, 2, 4, 6, 6])
}

test "a run is rarer than odds and pays more, and dice alike are rarer and pay more again" {
  orders: List<Order> = [:odds, :run, :alike]
  dice = each(3, 4)
  for i in 1..orders.size {
    expect ways(orders[i], dice) < ways(orders[i - 1], dice)
    expect tip_for(orders[i], dice) > tip_for(orders[i - 1], dice)
  }
}

test "orders are put in words" {
  expect Order.alike.title(2) == "A pair" and Order.alike.title(3) == "3 of a kind"
  expect Order.total(5).title(1) == "A single 5" and Order.total(9).title(2) == "A total of 9"
  expect Order.run.explanation(3) == "Like 2-3-4, in any order"
}
