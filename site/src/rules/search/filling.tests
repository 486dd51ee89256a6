import ../fixtures { own, pledge }
import ./findings { obstacle_to_more }
import ./worlds { deliveries, planned }

test "a lot whose day is fixed is cut down instead" {
  plan = planned([own(4, 0, 7)], 5, [pledge(4, 0, 0, 7)], limit: 3)
  expect deliveries(plan) == [(0, 1)] and obstacle_to_more(plan, 0) == :no_room(:main, 0)
}

test "nothing is taken of a lot that would only displace older stock" {
  plan = planned([own(6, 0, 5)], 9, [pledge(2, 0, 7, 4)], limit: 3)
  expect deliveries(plan) == [] and obstacle_to_more(plan, 0) == :displaces_stock
}

test "two lots aren't both counted against the same need, and the first in the plan goes first" {
  (short_dated, long_dated) = (pledge(3, 0, 0, 3, lot: 1), pledge(8, 0, 0, 7, lot: 2))
  plan = planned([], 99, [short_dated, long_dated])
  expect deliveries(plan, at: 0) == [(0, 3)] and deliveries(plan, at: 1) == [(0, 5)]

  swapped = planned([], 99, [long_dated, short_dated])
  expect deliveries(swapped, at: 0) == [(0, 8)] and deliveries(swapped, at: 1) == []
}
