// Small stockpiles in which two supplies compete for the shelves. The storekeeper tries every move
// of every delivery, and shares no code with the search.
import ../batch { Cartons, Day }
import ../fixtures { SmallDay, empty_plan, pledge, small_days }
import ../schedule { DeliveryLimit, Pledge, Schedule }
import ../storekeeper { Item }
import ./filling
import ./making_way { Cut, make_way }
import ./own_dates { redate_deliveries }
import ./periods { Periods }
import ./worlds {
  World, draw_world, extras_of, gift_of, gifts_in, is_allowed, tried_days, worlds_from,
}

// The gifts once a delivery has moved, and how far it then is from its proposed day.
data Moved { lot: Int, from: Day, to: Day, distance: Int, gifts: List<Item> }

// Every way to move one delivery of a lot other than this one.
fn all_moves(world: World, gifts: [Item], cut_lot: Int) -> List<Moved> {
  var found = List<Moved>()
  for at, gift in gifts {
    :lot(lot) = gift.batch.source else panic("a gift comes from a lot")
    for to in 0..small_days {
      if lot == cut_lot or not is_allowed(world.pledges[lot], to) { continue }
      var after: List<Item> = gifts
      after[at].batch.arrives = to
      distance = (to - world.pledges[lot].proposed).abs()
      found.push(Moved { lot, from: gift.batch.arrives, to, distance, gifts: after })
    }
  }

  found
}

// Tries every way to share up to `left` more cartons among the extras' days.
fn most_added(world: World, gifts: [Item], extras: [Item], left: Int) -> Int {
  extra = extras.first() else return 0
  without = most_added(world, gifts, extras[1..], left)
  if left == 0 or not world.accepts(gifts + [extra]) { return without }
  max(without, 1 + most_added(world, gifts + [extra], extras, left - 1))
}

// The gifts if all of a lot's deliveries gave way to this one.
fn instead(gifts: [Item], pledge: Pledge, day: Day, cartons: Cartons) -> List<Item> {
  gifts.filter(gift => gift.batch.source != :lot(pledge.lot)) + [gift_of(pledge, day, cartons)]
}

test "no carton is kept back that its own lot could send on another day" (
  seed: u64,
  limit: DeliveryLimit,
) {
  for world in worlds_from(seed) {
    plan = world.final_plan(limit)
    gifts = gifts_in(plan)
    for schedule in plan.schedules {
      pledge = schedule.pledge
      for day in 0..small_days {
        if schedule.cartons_left() == 0 or not is_allowed(pledge, day) { continue }
        expect not world.accepts(instead(gifts, pledge, day, schedule.cartons() + 1))
        if schedule.deliveries.size < limit {
          extra = gift_of(pledge, day, 1)
          expect not world.accepts(gifts + [extra])
        }
      }
    }
  }
}

// How many of a lot's cartons go, one at a time, on these days from the earliest on.
fn sent_afresh(world: World, gifts: [Item], pledge: Pledge, days: [Day]) -> Int {
  var sent = gifts.filter(gift => gift.batch.source != :lot(pledge.lot)), count = 0
  for day in days.sorted() {
    carton = gift_of(pledge, day, 1)
    while count < pledge.cartons and world.accepts(sent + [carton]) {
      sent.push(carton)
      count += 1
    }
  }

  count
}

// What a lot would send for each new day that one of its deliveries could be given.
fn new_days(world: World, gifts: [Item], schedule: Schedule) -> List<(Day, Int)> {
  days = schedule.deliveries.map(delivery => delivery.day)
  var found = List<(Day, Int)>()
  for at, from in days {
    for to in 0..small_days {
      if to == from or not is_allowed(schedule.pledge, to) { continue }
      changed = days[..at] + [to] + days[at + 1..]
      found.push((to, sent_afresh(world, gifts, schedule.pledge, changed)))
    }
  }

  found
}

test "no carton is kept back that a new day for one of its lot's deliveries would send" (
  seed: u64,
  limit: DeliveryLimit,
) {
  for world in worlds_from(seed) {
    plan = world.final_plan(limit)
    for schedule in plan.schedules {
      if schedule.cartons_left() == 0 { continue }
      for (_, cartons) in new_days(world, gifts_in(plan), schedule) {
        expect cartons <= schedule.cartons()
      }
    }
  }
}

// These lots are so small that one carton is always over 5%.
test "no carton is kept back, for room or for waste, that one move would let be used" (
  seed: u64,
  limit: DeliveryLimit,
) {
  for world in worlds_from(seed) {
    plan = world.final_plan(limit)
    gifts = gifts_in(plan)
    for schedule in plan.schedules {
      if schedule.cartons_left() == 0 { continue }
      extras = extras_of(schedule)
      expect not extras.any(extra => world.accepts(gifts + [extra]))
      for moved in all_moves(world, gifts, schedule.pledge.lot) {
        expect not extras.any(extra => world.accepts(moved.gifts + [extra]))
      }
    }
  }
}

test "allowing more deliveries never lowers the total" (seed: u64) {
  limits: List<DeliveryLimit> = [1, 2, 3]
  for world in worlds_from(seed) {
    totals =
      limits.map(limit => gifts_in(world.final_plan(limit)).sum(gift => Int(gift.batch.cartons)))
    expect totals == totals.sorted()
  }
}

test "making way costs no carton, store or donor anything" (
  seed: u64,
  limit: DeliveryLimit,
  kind: Cut,
) {
  world = draw_world(seed)
  before = world.plan_before_making_way(limit)
  var plan = copy before
  moves = make_way(edit plan, tried_days, kind)

  expect world.accepts(gifts_in(plan))
  expect moves.is_empty() == (plan.schedules == before.schedules)
  for at, schedule in plan.schedules {
    expect schedule.cartons() >= before.schedules[at].cartons()
    expect schedule.deliveries.size <= limit
    expect schedule.deliveries.all(delivery => is_allowed(schedule.pledge, delivery.day))
  }
}

test "no move gains more than the one that's made, or as much on a nearer day" (
  seed: u64,
  limit: DeliveryLimit,
  kind: Cut,
) {
  world = draw_world(seed)
  before = world.plan_before_making_way(limit)
  var plan = copy before
  made = make_way(edit plan, tried_days, kind).first() else return

  cut = before.schedules[made.helped]
  scores = Map.of(all_moves(world, gifts_in(before), cut.pledge.lot), moved => {
    gain = most_added(world, moved.gifts, extras_of(cut), cut.cartons_left())
    ((moved.lot, moved.from, moved.to), (gain, -moved.distance))
  })

  expect scores.get((Int(made.mover), made.from, made.to)) == scores.values().max()
}

// With one lot, nothing else in the plan changes while its days do.
test "a delivery's new day is the one that gains most, and in a tie the nearest" (seed: u64) {
  (first, second) = each((0, 3), (3, 6), (5, 6))
  for drawn in worlds_from(seed) {
    pledge = Pledge { ..drawn.pledges[0], cartons: 30, earliest: 0, latest: small_days - 1 }
    world = World { ..drawn, pledges: [pledge] }
    var plan = empty_plan(world.stockpile(), world.pledges)
    plan.adopt(0, Schedule.empty(pledge).plus(first, 1).plus(second, 1)) catch _ { continue }
    filling.fill(edit plan)

    before = copy plan.schedules[0]
    choices = new_days(world, gifts_in(plan), before)
    redate_deliveries(edit plan, tried_days)
    after = plan.schedules[0]
    most = max(before.cartons(), choices.map(it => it.1).max() else 0)
    expect after.cartons() == most
    if most == before.cartons() { expect after == before }

    nearest = choices.filter(it => it.1 == most).map(it => (it.0 - pledge.proposed).abs()).min()
    for delivery in after.deliveries.filter(it => it.day != first and it.day != second) {
      expect (delivery.day - pledge.proposed).abs() == nearest
    }
  }
}

test "a condensed plan takes as many cartons as the daily one" (seed: u64, day: SmallDay) {
  plan = draw_world(seed).plan_before_making_way(2)
  periods = Periods(plan, [day])
  condensed = periods.condense(plan)
  for at, schedule in plan.schedules {
    if day < schedule.pledge.earliest or day > schedule.pledge.latest { continue }
    afresh = Schedule.empty(condensed.schedules[at].pledge)
    expect filling.most_cartons(condensed, at, afresh, periods.number(day))
      == filling.most_cartons(plan, at, Schedule.empty(schedule.pledge), day)
  }
}
