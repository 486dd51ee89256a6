// How the steps work together, and what's true of the plan that the search ends with.
import ../fixtures { SmallBatch, SmallCount, january, lot_of, own, pledge, small_days, weigh }
import ./findings { obstacle_to_more }
import ./worlds { deliveries, every_day, extras_of, gifts_in, glove_world, planned, worlds_from }

test "a lot that's all useful keeps its day" {
  plan = planned([own(2, 0, 7)], 9, [pledge(4, 1, 7, 7)], limit: 3)
  expect deliveries(plan) == [(1, 4)] and obstacle_to_more(plan, 0) is none
}

// Once the second lot has made way, the first one's last 30 cartons could come in the spring.
test "a lot finds a better date in the room that another has left for it" {
  short_dated = lot_of(:pcr_tests, 210, "2027-08-15", "2027-11-30", timing: :flexible)
  long_dated = lot_of(:pcr_tests, 140, "2027-02-15", "2028-08-31", timing: :flexible, id: 2)
  found = weigh([short_dated, long_dated], limit: 3)
  expect found.advice.map(advice => advice.schedule.cartons()) == [210, 140]
}

// The first lot is only in the third one's way until that has found a date of its own.
test "a lot isn't delayed, or said to make way, if all of it could keep its date" {
  lots = [
    lot_of(:respirators, 20, "2027-02-15", "2028-08-31", timing: :can_wait),
    lot_of(:gloves, 470, "2027-09-15", "2028-09-30", timing: :flexible, id: 2),
    lot_of(:respirators, 330, "2027-02-15", "2028-09-30", timing: :flexible, id: 3),
  ]

  advice = weigh(lots, limit: 1).advice_on(lots)
  expect advice.map(it => it.schedule.cartons()) == [20, 470, 242]
  expect january().date(advice[0].schedule.deliveries[0].day) == lots[0].arrives
  expect advice[0].makes_way_for == []
}

// If lots made way for waste before they'd all found their dates, this would come to 397.
test "making way for waste costs none of the cartons that better dates would bring" {
  found = weigh([
    lot_of(:pcr_tests, 170, "2027-07-01", "2027-11-30", timing: :flexible),
    lot_of(:pcr_tests, 290, "2027-10-01", "2028-04-30", timing: :can_wait, id: 2),
    lot_of(:pcr_tests, 220, "2027-08-01", "2028-05-31", id: 3),
  ])

  expect found.cartons_useful() == 411
}

test "the storekeeper accepts every plan, and wouldn't accept one more carton in any delivery" (
  stock: [SmallBatch; 2],
  lots: List<(SmallBatch, Bool)>,
  needs: [SmallCount; small_days],
  spare_liters: SmallCount,
  limit: DeliveryLimit,
) {
  world = glove_world(stock, needs, spare_liters, lots)
  (unmoved, plan) = (world.unmoved_plan(), world.final_plan(limit, days: every_day))

  gifts = gifts_in(plan)
  expect world.accepts(gifts)
  for at, schedule in plan.schedules {
    expect schedule.cartons() >= unmoved.schedules[at].cartons()
    expect schedule.deliveries.size <= limit
    expect (obstacle_to_more(plan, at) is none) == (schedule.cartons_left() == 0)
    if schedule.cartons_left() == 0 { continue }
    expect not extras_of(schedule).any(extra => world.accepts(gifts + [extra]))
  }
}

test "allowing more deliveries never lowers the total" (seed: u64) {
  limits: List<DeliveryLimit> = [1, 2, 3]
  for world in worlds_from(seed) {
    totals =
      limits.map(limit => gifts_in(world.final_plan(limit)).sum(gift => Int(gift.batch.cartons)))
    expect totals == totals.sorted()
  }
}
