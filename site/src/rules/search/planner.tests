import ../batch { Batch, Packing }
import ../fixtures {
  SmallBatch, SmallCount, empty_plan, glove_stockpile, own, pledge, small_days, tens,
}
import ../schedule { DeliveryLimit, Pledge, Schedule }
import ./filling { on_proposed_days }
import ./findings { helped_by, obstacle_to_more }
import ./making_way { Move, make_way }
import ./own_dates { move_or_split_lots, redate_deliveries }
import ./worlds { deliveries, every_day, extras_of, gift_of, gifts_in, glove_world, planned }

test "a lot that's all useful keeps its day" {
  plan = planned([own(2, 0, 7)], 9, [pledge(4, 1, 7, 7)], limit: 3)
  expect deliveries(plan) == [(1, 4)] and obstacle_to_more(plan, 0) is none
}

test "a lot that doesn't fit yet waits for the first day that it does" {
  expect deliveries(planned([own(4, 0, 7)], 5, [pledge(4, 0, 7, 7)])) == [(3, 4)]
}

test "a lot whose day is fixed is cut down instead" {
  plan = planned([own(4, 0, 7)], 5, [pledge(4, 0, 0, 7)], limit: 3)
  expect deliveries(plan) == [(0, 1)] and obstacle_to_more(plan, 0) == :no_room(:main, 0)
}

test "a short-dated lot comes sooner if the donor can manage that" {
  plan = planned([], 9, [Pledge { ..pledge(9, 3, 7, 4), earliest: 1 }])
  expect deliveries(plan) == [(1, 4)] and obstacle_to_more(plan, 0) == :expires_unused
}

test "a lot that's too big for the store is split, into no more deliveries than the donor allows" {
  expect deliveries(planned([], 3, [pledge(8, 0, 7, 7)], limit: 1)) == [(0, 3)]
  expect deliveries(planned([], 3, [pledge(8, 0, 7, 7)], limit: 2)) == [(0, 3), (3, 3)]
  expect deliveries(planned([], 3, [pledge(8, 0, 7, 7)], limit: 3)) == [(0, 3), (3, 3), (5, 2)]
}

test "one later delivery is better than two" {
  expect deliveries(planned([own(4, 0, 7)], 5, [pledge(4, 0, 7, 7)], limit: 2)) == [(3, 4)]
}

test "nothing is taken of a lot that would only displace older stock" {
  plan = planned([own(6, 0, 5)], 9, [pledge(2, 0, 7, 4)], limit: 3)
  expect deliveries(plan) == [] and obstacle_to_more(plan, 0) == :displaces_stock
}

test "two lots aren't both counted against the same need, and the first in the plan goes first" {
  (short_dated, long_dated) = (pledge(3, 0, 0, 3, lot: 1), pledge(8, 0, 0, 7, lot: 2))
  plan = planned([], 99, [short_dated, long_dated])
  expect deliveries(plan, at: 0) == [(0, 3)] and deliveries(plan, at: 1) == [(0, 5)]

  swapped = planned([], 99, [long_dated, short_dated])
  expect deliveries(swapped, at: 0) == [(0, 8)] and deliveries(swapped, at: 1) == []
}

test "a lot isn't moved for a trifle" {
  stockpile = glove_stockpile([own(1, 0, 0)], [10, 1000], 100)
  var plan = on_proposed_days(stockpile, [pledge(200, 0, 1, 1)])
  move_or_split_lots(edit plan, [1], 2)
  expect deliveries(plan) == [(0, 99)]
}

test "a lot that has to move anyway goes on its best day, and not on one that's nearly as good" {
  stockpile = glove_stockpile([own(100, 0, 0), own(1, 1, 1)], [0, 0, 1000], 100)
  var plan = on_proposed_days(stockpile, [pledge(200, 0, 2, 2)])
  move_or_split_lots(edit plan, [1, 2], 1)
  expect deliveries(plan) == [(2, 100)]
}

// The ministry's cartons are only in the way on day 0. A twentieth of 192, or of 191, is 9.
test "one of two deliveries only gets a new day for about 5% more, or for all the rest" {
  (in_the_way, offered, first_day) = each((8, 300, 0), (9, 300, 1), (8, 200, 1))
  stockpile = glove_stockpile([own(in_the_way, 0, 0)], [0, 1000, 1000], 100)
  lot = pledge(offered, 0, 2, 2)
  var plan = empty_plan(stockpile, [lot])
  plan.adopt(0, Schedule.empty(lot).plus(0, 100 - in_the_way).plus(2, 100))
  redate_deliveries(edit plan, [1, 2])
  expect deliveries(plan) == [(first_day, if first_day == 0 { 92 } else { 100 }), (2, 100)]
}

test "a lot gets the room that another leaves when it moves" {
  pledges = [pledge(2, 0, 1, 2, lot: 1), pledge(4, 1, 7, 7, lot: 2)]
  plan = planned([own(5, 0, 0), own(2, 1, 1)], 5, pledges)
  expect deliveries(plan, at: 0) == [(1, 1)] and deliveries(plan, at: 1) == [(2, 4)]
}

test "a lot gets a second turn at that room before the step is over" {
  stockpile = glove_stockpile([own(5, 0, 0), own(2, 1, 1)], [10; 8], 5)
  var plan = on_proposed_days(stockpile, [pledge(2, 0, 1, 2, lot: 1), pledge(4, 1, 7, 7, lot: 2)])
  move_or_split_lots(edit plan, every_day, 1)
  expect deliveries(plan, at: 0) == [(1, 1)] and deliveries(plan, at: 1) == [(2, 4)]
}

// The move frees 3 liters on day 2. One carton on day 0 would spend them all, by keeping one of the
// ministry's on the shelf.
test "freed room goes to whichever of a lot's deliveries makes most of it" {
  bulky = Batch { ..own(2, 0, 19), packing: Packing { ..tens, liters: 3 } }
  pledges = [pledge(9, 0, 2, 15, lot: 1), pledge(3, 2, 12, 15, lot: 2)]
  var plan = empty_plan(glove_stockpile([bulky], [10; 20], 8), pledges)
  plan.adopt(0, Schedule.empty(pledges[0]).plus(0, 1).plus(2, 2))
  plan.adopt(1, Schedule.empty(pledges[1]).plus(2, 3))
  expect make_way(edit plan, [12], :for_room)
    == [Move { mover: 1, cartons: 3, from: 2, to: 12, helped: 0 }]
  expect deliveries(plan) == [(0, 1), (2, 5)]
}

test "a lot has made way once for each that it helped, unless its delivery went back" {
  moves = [
    Move { mover: 0, cartons: 5, from: 1, to: 2, helped: 4 },
    Move { mover: 1, cartons: 5, from: 2, to: 1, helped: 6 },
    Move { mover: 0, cartons: 5, from: 2, to: 3, helped: 5 },
    Move { mover: 0, cartons: 5, from: 3, to: 4, helped: 4 },
    Move { mover: 1, cartons: 5, from: 1, to: 2, helped: 7 },
  ]

  nothing = Schedule.empty(pledge(20, 0, 7, 7))
  expect helped_by(moves, 0, nothing.plus(4, 5)) == [4, 5]
  expect helped_by(moves, 1, nothing.plus(2, 5)) == [7]
  expect helped_by(moves, 4, nothing.plus(2, 5)) == []

  // The lot has since found days of its own.
  expect helped_by(moves, 0, nothing.plus(2, 4).plus(4, 5)) == [4, 5]
  expect helped_by(moves, 0, nothing.plus(2, 6)) == [4]
}

test "the storekeeper accepts every plan, and wouldn't accept one more carton in any delivery" (
  stock: [SmallBatch; 2],
  lots: List<(SmallBatch, Bool)>,
  needs: [SmallCount; small_days],
  spare_liters: SmallCount,
  limit: DeliveryLimit,
) {
  world = glove_world(stock, needs, spare_liters, lots)
  (unmoved, plan) = (world.unmoved_plan(), world.final_plan(limit, days: every_day))

  gifts = gifts_in(plan)
  expect world.accepts(gifts)
  for at, schedule in plan.schedules {
    expect schedule.cartons() >= unmoved.schedules[at].cartons()
    expect schedule.deliveries.size <= limit
    expect (obstacle_to_more(plan, at) is none) == (schedule.cartons_left() == 0)
    if schedule.cartons_left() == 0 { continue }
    expect not extras_of(schedule).any(extra => world.accepts(gifts + [extra]))
  }
}

test "a single lot gets the most cartons that any one day allows" (
  stock: [SmallBatch; 2],
  lot: SmallBatch,
  needs: [SmallCount; small_days],
  spare_liters: SmallCount,
) {
  world = glove_world(stock, needs, spare_liters, [(lot, true)])
  var plan = world.unmoved_plan()
  move_or_split_lots(edit plan, every_day, 1)

  var most = 0
  for day in every_day {
    for cartons in 1..=lot.cartons {
      if world.accepts([gift_of(world.pledges[0], day, cartons)]) { most = max(most, cartons) }
    }
  }

  expect plan.schedules[0].cartons() == most
}
