// Examples come first. Then the storekeeper tries every move in small worlds, and last every move
// is tried in drawn offers to the made-up ministry.
import ../batch { Batch, Packing }
import ../fixtures {
  date, dates_tried_for, deliveries_of, empty_plan, glove_stockpile, lot_of, own, pledge,
  rival_lots, small_days, tens, weigh,
}
import ../lot { Lot }
import ../schedule { DeliveryLimit }
import ../storekeeper { Item }
import ./worlds {
  World, deliveries, draw_world, extras_of, gifts_in, is_allowed, tried_days, worlds_from,
}

// On February 15 the cold room has space for 148 cartons of these.
fn fixed_kits(cartons: Cartons) -> Lot { lot_of(:pcr_tests, cartons, "2027-02-15", "2028-12-31") }

fn waiting_kits(cartons: Cartons, id: Int = 2) -> Lot {
  lot_of(:pcr_tests, cartons, "2027-02-15", "2028-06-30", timing: :can_wait, id: id)
}

test "a lot only makes way for about 5% more of another, or for all the rest of it" {
  expect deliveries_of(weigh([fixed_kits(200), waiting_kits(6)]))
    == ["142 on 2027-02-15", "6 on 2027-02-15"]
  expect deliveries_of(weigh([fixed_kits(200), waiting_kits(7)]))
    == ["148 on 2027-02-15", "7 on 2027-03-01"]
  expect deliveries_of(weigh([fixed_kits(143), waiting_kits(6)]))
    == ["143 on 2027-02-15", "6 on 2027-03-01"]
}

// From February 15 the ministry uses 100.5 cartons by June 1, and 121.5 by July 1.
test "a lot that's crowded out altogether is judged on its proposed date" {
  expect deliveries_of(weigh([fixed_kits(120), waiting_kits(148)]))
    == ["120 on 2027-02-15", "148 on 2027-07-01"]
}

test "lots go on making way until no move would help" {
  expect deliveries_of(weigh([fixed_kits(120), waiting_kits(65), waiting_kits(65, id: 3)]))
    == ["120 on 2027-02-15", "65 on 2027-05-03", "65 on 2027-06-01"]
}

// The ministry uses 69 cartons from July through September, and only 48 from August.
test "a lot that can't wait makes way by coming sooner, if its donor allows that" {
  full_room = lot_of(:pcr_tests, 187, "2027-10-01", "2028-12-31")
  short_dated = lot_of(:pcr_tests, 60, "2027-10-01", "2027-11-30", timing: :flexible, id: 2)
  expect deliveries_of(weigh([full_room, short_dated])) == ["187 on 2027-10-01", "60 on 2027-07-01"]
  expect deliveries_of(weigh([full_room, Lot { ..short_dated, timing: :can_wait }]))
    == ["127 on 2027-10-01", "60 on 2027-10-01"]
}

test "lots that expire long after the forecast make way like any others" {
  lots = [
    Lot { ..fixed_kits(120), expires: date("9999-12-31") },
    Lot { ..waiting_kits(130), expires: date("2031-01-01") },
  ]
  expect deliveries_of(weigh(lots)) == ["120 on 2027-02-15", "130 on 2027-06-01"]
}

// The move frees 3 liters on day 2. One carton on day 0 would spend them all, by keeping one of the
// ministry's on the shelf.
test "freed room goes to whichever of a lot's deliveries makes most of it" {
  bulky = Batch { ..own(2, 0, 19), packing: Packing { ..tens, liters: 3 } }
  pledges = [pledge(9, 0, 2, 15, lot: 1), pledge(3, 2, 12, 15, lot: 2)]
  var plan = empty_plan(glove_stockpile([bulky], [10; 20], 8), pledges)
  plan.adopt(0, Schedule.empty(pledges[0]).plus(0, 1).plus(2, 2))
  plan.adopt(1, Schedule.empty(pledges[1]).plus(2, 3))
  expect make_way(edit plan, [12], :for_room)
    == [Move { mover: 1, cartons: 3, from: 2, to: 12, helped: 0 }]
  expect deliveries(plan) == [(0, 1), (2, 5)]
}

// The gifts once a delivery has moved, and how far it then is from its proposed day.
data Moved { lot: Int, from: Day, to: Day, distance: Int, gifts: List<Item> }

// Every way to move one delivery of a lot other than this one.
fn all_moves(world: World, gifts: [Item], cut_lot: Int) -> List<Moved> {
  var found = List<Moved>()
  for at, gift in gifts {
    :lot(lot) = gift.batch.source else panic("a gift comes from a lot")
    for to in 0..small_days {
      if lot == cut_lot or not is_allowed(world.pledges[lot], to) { continue }
      var after: List<Item> = gifts
      after[at].batch.arrives = to
      distance = (to - world.pledges[lot].proposed).abs()
      found.push(Moved { lot, from: gift.batch.arrives, to, distance, gifts: after })
    }
  }

  found
}

// These lots are so small that one carton is always over 5%.
test "no carton is kept back, for room or for waste, that one move would let be used" (
  seed: u64,
  limit: DeliveryLimit,
) {
  for world in worlds_from(seed) {
    plan = world.final_plan(limit)
    gifts = gifts_in(plan)
    for schedule in plan.schedules {
      if schedule.cartons_left() == 0 { continue }
      extras = extras_of(schedule)
      expect not extras.any(extra => world.accepts(gifts + [extra]))
      for moved in all_moves(world, gifts, schedule.pledge.lot) {
        expect not extras.any(extra => world.accepts(moved.gifts + [extra]))
      }
    }
  }
}

test "making way costs no carton, store or donor anything" (
  seed: u64,
  limit: DeliveryLimit,
  kind: Cut,
) {
  world = draw_world(seed)
  before = world.plan_before_making_way(limit)
  var plan = copy before
  moves = make_way(edit plan, tried_days, kind)

  expect world.accepts(gifts_in(plan))
  expect moves.is_empty() == (plan.schedules == before.schedules)
  for at, schedule in plan.schedules {
    expect schedule.cartons() >= before.schedules[at].cartons()
    expect schedule.deliveries.size <= limit
    expect schedule.deliveries.all(delivery => is_allowed(schedule.pledge, delivery.day))
  }
}

// Tries every way to share up to `left` more cartons among the extras' days.
fn most_added(world: World, gifts: [Item], extras: [Item], left: Int) -> Int {
  extra = extras.first() else return 0
  without = most_added(world, gifts, extras[1..], left)
  if left == 0 or not world.accepts(gifts + [extra]) { return without }
  max(without, 1 + most_added(world, gifts + [extra], extras, left - 1))
}

test "no move gains more than the one that's made, or as much on a nearer day" (
  seed: u64,
  limit: DeliveryLimit,
  kind: Cut,
) {
  world = draw_world(seed)
  before = world.plan_before_making_way(limit)
  var plan = copy before
  made = make_way(edit plan, tried_days, kind).first() else return

  cut = before.schedules[made.helped]
  scores = Map.of(all_moves(world, gifts_in(before), cut.pledge.lot), moved => {
    gain = most_added(world, moved.gifts, extras_of(cut), cut.cartons_left())
    ((moved.lot, moved.from, moved.to), (gain, -moved.distance))
  })

  expect scores.get((Int(made.mover), made.from, made.to)) == scores.values().max()
}

// Each plan that comes of moving one of this lot's deliveries to another date that's tried.
fn plans_after_a_move(plan: Plan, mover: Size) -> List<Plan> {
  schedule = plan.schedules[mover]
  var plans = List<Plan>()
  for to in dates_tried_for(schedule.pledge) {
    for delivery in schedule.deliveries {
      var trial = copy plan
      trial.adopt(mover, schedule.moved(delivery.day, to)) catch _ { continue }
      plans.push(trial)
    }
  }

  plans
}

// This tries every move on the daily plan, with none of the search's shortcuts.
test "no move would let about 5% more of a cut lot be used on one of its dates" (
  seed: u64,
  limit: DeliveryLimit,
) {
  plan = weigh(rival_lots(seed), limit: limit).plan
  for mover in 0..plan.schedules.size {
    for trial in plans_after_a_move(plan, mover) {
      for at, cut in plan.schedules {
        if at == mover or cut.cartons_left() == 0 { continue }
        more = min(max(1, cut.cartons() / 20), cut.cartons_left())
        var days = cut.deliveries.map(delivery => delivery.day)
        if days.is_empty() { days.push(cut.pledge.proposed) }
        expect days.all(day => trial.obstacle(at, cut.plus(day, more)) is not none)
      }
    }
  }
}
