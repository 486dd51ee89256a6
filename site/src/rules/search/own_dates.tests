// Examples come first. Then the storekeeper tries every day in small worlds, and last every date is
// tried in drawn offers to the made-up ministry.
import ../batch { Cartons }
import ../fixtures {
  SmallBatch, SmallCount, dates_tried_for, empty_plan, glove_stockpile, own, pledge, rival_lots,
  small_days, weigh,
}
import ../lot { Lot }
import ../schedule { Pledge }
import ../storekeeper { Item }
import ./filling { on_proposed_days }
import ./findings { obstacle_to_more }
import ./worlds {
  World, deliveries, every_day, gift_of, gifts_in, glove_world, is_allowed, planned, tried_days,
  worlds_from,
}

test "a lot that doesn't fit yet waits for the first day that it does" {
  expect deliveries(planned([own(4, 0, 7)], 5, [pledge(4, 0, 7, 7)])) == [(3, 4)]
}

test "a short-dated lot comes sooner if the donor can manage that" {
  plan = planned([], 9, [Pledge { ..pledge(9, 3, 7, 4), earliest: 1 }])
  expect deliveries(plan) == [(1, 4)] and obstacle_to_more(plan, 0) == :expires_unused
}

test "a lot that's too big for the store is split, into no more deliveries than the donor allows" {
  expect deliveries(planned([], 3, [pledge(8, 0, 7, 7)], limit: 1)) == [(0, 3)]
  expect deliveries(planned([], 3, [pledge(8, 0, 7, 7)], limit: 2)) == [(0, 3), (3, 3)]
  expect deliveries(planned([], 3, [pledge(8, 0, 7, 7)], limit: 3)) == [(0, 3), (3, 3), (5, 2)]
}

test "one later delivery is better than two" {
  expect deliveries(planned([own(4, 0, 7)], 5, [pledge(4, 0, 7, 7)], limit: 2)) == [(3, 4)]
}

test "a lot isn't moved for a trifle" {
  stockpile = glove_stockpile([own(1, 0, 0)], [10, 1000], 100)
  var plan = on_proposed_days(stockpile, [pledge(200, 0, 1, 1)])
  move_or_split_lots(edit plan, [1], 2)
  expect deliveries(plan) == [(0, 99)]
}

test "a lot that has to move anyway goes on its best day, and not on one that's nearly as good" {
  stockpile = glove_stockpile([own(100, 0, 0), own(1, 1, 1)], [0, 0, 1000], 100)
  var plan = on_proposed_days(stockpile, [pledge(200, 0, 2, 2)])
  move_or_split_lots(edit plan, [1, 2], 1)
  expect deliveries(plan) == [(2, 100)]
}

test "a lot gets the room that another leaves when it moves" {
  pledges = [pledge(2, 0, 1, 2, lot: 1), pledge(4, 1, 7, 7, lot: 2)]
  plan = planned([own(5, 0, 0), own(2, 1, 1)], 5, pledges)
  expect deliveries(plan, at: 0) == [(1, 1)] and deliveries(plan, at: 1) == [(2, 4)]
}

test "a lot gets a second turn at that room before the step is over" {
  stockpile = glove_stockpile([own(5, 0, 0), own(2, 1, 1)], [10; 8], 5)
  var plan = on_proposed_days(stockpile, [pledge(2, 0, 1, 2, lot: 1), pledge(4, 1, 7, 7, lot: 2)])
  move_or_split_lots(edit plan, every_day, 1)
  expect deliveries(plan, at: 0) == [(1, 1)] and deliveries(plan, at: 1) == [(2, 4)]
}

// The ministry's cartons are only in the way on day 0. A twentieth of 192, or of 191, is 9.
test "one of two deliveries only gets a new day for about 5% more, or for all the rest" {
  (in_the_way, offered, first_day) = each((8, 300, 0), (9, 300, 1), (8, 200, 1))
  stockpile = glove_stockpile([own(in_the_way, 0, 0)], [0, 1000, 1000], 100)
  lot = pledge(offered, 0, 2, 2)
  var plan = empty_plan(stockpile, [lot])
  plan.adopt(0, Schedule.empty(lot).plus(0, 100 - in_the_way).plus(2, 100))
  redate_deliveries(edit plan, [1, 2])
  expect deliveries(plan) == [(first_day, if first_day == 0 { 92 } else { 100 }), (2, 100)]
}

test "a single lot gets the most cartons that any one day allows" (
  stock: [SmallBatch; 2],
  lot: SmallBatch,
  needs: [SmallCount; small_days],
  spare_liters: SmallCount,
) {
  world = glove_world(stock, needs, spare_liters, [(lot, true)])
  var plan = world.unmoved_plan()
  move_or_split_lots(edit plan, every_day, 1)

  var most = 0
  for day in every_day {
    for cartons in 1..=lot.cartons {
      if world.accepts([gift_of(world.pledges[0], day, cartons)]) { most = max(most, cartons) }
    }
  }

  expect plan.schedules[0].cartons() == most
}

// The gifts if all of a lot's deliveries gave way to this one.
fn instead(gifts: [Item], pledge: Pledge, day: Day, cartons: Cartons) -> List<Item> {
  gifts.filter(gift => gift.batch.source != :lot(pledge.lot)) + [gift_of(pledge, day, cartons)]
}

test "no carton is kept back that its own lot could send on another day" (
  seed: u64,
  limit: DeliveryLimit,
) {
  for world in worlds_from(seed) {
    plan = world.final_plan(limit)
    gifts = gifts_in(plan)
    for schedule in plan.schedules {
      pledge = schedule.pledge
      for day in 0..small_days {
        if schedule.cartons_left() == 0 or not is_allowed(pledge, day) { continue }
        expect not world.accepts(instead(gifts, pledge, day, schedule.cartons() + 1))
        if schedule.deliveries.size < limit {
          extra = gift_of(pledge, day, 1)
          expect not world.accepts(gifts + [extra])
        }
      }
    }
  }
}

// How many of a lot's cartons go, one at a time, on these days from the earliest on.
fn sent_afresh(world: World, gifts: [Item], pledge: Pledge, days: [Day]) -> Int {
  var sent = gifts.filter(gift => gift.batch.source != :lot(pledge.lot)), count = 0
  for day in days.sorted() {
    carton = gift_of(pledge, day, 1)
    while count < pledge.cartons and world.accepts(sent + [carton]) {
      sent.push(carton)
      count += 1
    }
  }

  count
}

// What a lot would send for each new day that one of its deliveries could be given.
fn new_days(world: World, gifts: [Item], schedule: Schedule) -> List<(Day, Int)> {
  days = schedule.deliveries.map(delivery => delivery.day)
  var found = List<(Day, Int)>()
  for at, from in days {
    for to in 0..small_days {
      if to == from or not is_allowed(schedule.pledge, to) { continue }
      changed = days[..at] + [to] + days[at + 1..]
      found.push((to, sent_afresh(world, gifts, schedule.pledge, changed)))
    }
  }

  found
}

test "no carton is kept back that a new day for one of its lot's deliveries would send" (
  seed: u64,
  limit: DeliveryLimit,
) {
  for world in worlds_from(seed) {
    plan = world.final_plan(limit)
    for schedule in plan.schedules {
      if schedule.cartons_left() == 0 { continue }
      for (_, cartons) in new_days(world, gifts_in(plan), schedule) {
        expect cartons <= schedule.cartons()
      }
    }
  }
}

// With one lot, nothing else in the plan changes while its days do.
test "a delivery's new day is the one that gains most, and in a tie the nearest" (seed: u64) {
  (first, second) = each((0, 3), (3, 6), (5, 6))
  for drawn in worlds_from(seed) {
    pledge = Pledge { ..drawn.pledges[0], cartons: 30, earliest: 0, latest: small_days - 1 }
    world = World { ..drawn, pledges: [pledge] }
    var plan = empty_plan(world.stockpile(), world.pledges)
    plan.adopt(0, Schedule.empty(pledge).plus(first, 1).plus(second, 1)) catch _ { continue }
    fill(edit plan)

    before = copy plan.schedules[0]
    choices = new_days(world, gifts_in(plan), before)
    redate_deliveries(edit plan, tried_days)
    after = plan.schedules[0]
    most = max(before.cartons(), choices.map(it => it.1).max() else 0)
    expect after.cartons() == most
    if most == before.cartons() { expect after == before }

    nearest = choices.filter(it => it.1 == most).map(it => (it.0 - pledge.proposed).abs()).min()
    for delivery in after.deliveries.filter(it => it.day != first and it.day != second) {
      expect (delivery.day - pledge.proposed).abs() == nearest
    }
  }
}

fn most_on(plan: Plan, at: Size, days: [Day]) -> Cartons {
  var schedule = Schedule.empty(plan.schedules[at].pledge)
  for day in days.sorted() {
    schedule = schedule.plus(day, most_cartons(plan, at, schedule, day))
  }

  schedule.cartons()
}

// This is on the daily plan, with none of the search's shortcuts.
test "no new date for one of a cut lot's own deliveries would send about 5% more of it" (
  seed: u64,
  limit: DeliveryLimit,
) {
  // Lots that are twice as large are more often split.
  lots = rival_lots(seed)[..each(1, 2, 4)].map(lot => Lot { ..lot, cartons: 2 * lot.cartons })
  plan = weigh(lots, limit: limit).plan
  for at, cut in plan.schedules {
    if cut.cartons_left() == 0 { continue }
    more = min(max(1, cut.cartons() / 20), cut.cartons_left())
    days = cut.deliveries.map(delivery => delivery.day)
    for from in days {
      for to in dates_tried_for(cut.pledge).filter(day => day != from) {
        changed = days.map(day => if day == from { to } else { day })
        expect most_on(plan, at, changed) < cut.cartons() + more
      }
    }
  }
}
