import ./batch { Packing }
import ./calendar { Month }
import ./catalog { Store }
import ./example
import ./fixtures { date, deliveries_of, january, lot_of, rival_lots, weigh }
import ./search/filling

// From March 15 through July the ministry uses 8,775 + 4 × 16,000 dressings. Its own last 4,775
// keep until August, so they aren't displaced.
test "a short-dated lot is cut to the whole cartons that can be used in time" {
  advice = weigh([lot_of(:dressings, 300, "2027-03-15", "2027-07-31")]).advice[0]
  expect advice.fate == Fate { gained: 72_775, expired: 47_225 }
  expect advice.schedule.cartons() == 181 and advice.obstacle == :expires_unused
}

// The ministry has 80,000 kits that expire by the end of September, and needs 74,400 until then.
test "kits that would all be used are still no gain while the ministry has too many" {
  advice = weigh([lot_of(:rapid_tests, 20, "2027-06-01", "2027-08-31")]).advice[0]
  expect advice.fate == Fate { displacing: 10_000 }
  expect advice.schedule.cartons() == 0 and advice.obstacle == :displaces_stock
}

test "two lots of one supply share its need, whichever was entered first" {
  later = lot_of(:dressings, 100, "2027-04-01", "2027-06-30", id: 1)
  sooner = lot_of(:dressings, 60, "2027-04-01", "2027-05-31", id: 2)
  found = weigh([later, sooner])
  expect found.advice_on([later, sooner]).map(advice => advice.fate)
    == [Fate { gained: 24_000, expired: 16_000 }, Fate { gained: 24_000 }]
  expect (found.cartons_offered(), found.cartons_useful()) == (160, 120)
}

test "a lot is only told of an overflow that it has a part in" {
  bulky = lot_of(:pcr_tests, 300, "2027-02-01", "2028-12-31", id: 1)
  late = lot_of(:pcr_tests, 5, "2028-10-01", "2028-12-31", id: 2)
  found = weigh([bulky, late])

  // On February 1 the ministry has 58 cartons left, and 358 cartons take 2,864 of 1,500 liters.
  expect found.advice[0].overflow?.liters == 1_364
  expect found.advice[1].overflow is none
}

// The ministry's saline waits behind the lot. So on October 1 the cool room has 590 cartons of that
// and 120 of rapid test kits, which take 14,240 of its 14,000 liters.
test "a lot is told of an overflow that it causes in another store" {
  lot = lot_of(:saline, 600, "2027-01-08", "2027-10-31")
  found = weigh([Lot { ..lot, packing: Packing { ..lot.packing, liters: 8, store: :main } }])
  expect found.advice[0].overflow?.store == :cool and found.advice[0].overflow?.liters == 240
}

// The lots take next to no room, and meet all the need until they expire. With two, neither makes
// any difference that the other wouldn't.
test "a store overflows as offered exactly when some lot says so, and it's never a bystander" {
  (supply, store, months) = (each(Supply.all), each(Store.all), each(4, 8, 9, 14))
  lot = Lot {
    ..lot_of(supply, 50, "2027-01-08", "2027-01-08"),
    packing: Packing { pack_size: 20_000, liters: 1, store },
    expires: january().month(months).name.last_day(),
  }

  bystander = lot_of(supply, 1, "2028-12-01", "2028-12-31", id: 3)
  found = weigh(each([lot], [lot, Lot { ..lot, id: 2 }]) + [bystander])
  overflows = Store.all.flat_map(it => found.as_offered.overflows(it))
  expect found.advice.any(it => it.overflow is not none) == not overflows.is_empty()
  expect found.advice.filter_map(it => it.overflow).all(told => overflows.has(told))
  expect found.advice_for(3)?.overflow is none
}

test "a lot whose only date has passed is left out, and the rest keep their own advice" {
  found = weigh([
    lot_of(:gloves, 9, "2027-01-07", "2028-01-01", id: 4),
    lot_of(:gloves, 7, "2027-09-01", "2028-06-01", id: 5),
  ])

  expect found.advice_for(4) is none and found.advice_for(5)?.schedule.cartons() == 7
  expect found.cartons_offered() == 16
}

// On February 15 the cold room has space for 148 cartons of these.
fn fixed_kits(cartons: Cartons) -> Lot { lot_of(:pcr_tests, cartons, "2027-02-15", "2028-12-31") }

fn waiting_kits(cartons: Cartons, id: Int = 2) -> Lot {
  lot_of(:pcr_tests, cartons, "2027-02-15", "2028-06-30", timing: :can_wait, id: id)
}

test "a lot only makes way for about 5% more of another, or for all the rest of it" {
  expect deliveries_of(weigh([fixed_kits(200), waiting_kits(6)]))
    == ["142 on 2027-02-15", "6 on 2027-02-15"]
  expect deliveries_of(weigh([fixed_kits(200), waiting_kits(7)]))
    == ["148 on 2027-02-15", "7 on 2027-03-01"]
  expect deliveries_of(weigh([fixed_kits(143), waiting_kits(6)]))
    == ["143 on 2027-02-15", "6 on 2027-03-01"]
}

// From February 15 the ministry uses 100.5 cartons by June 1, and 121.5 by July 1.
test "a lot that's crowded out altogether is judged on its proposed date" {
  expect deliveries_of(weigh([fixed_kits(120), waiting_kits(148)]))
    == ["120 on 2027-02-15", "148 on 2027-07-01"]
}

test "lots go on making way until no move would help" {
  expect deliveries_of(weigh([fixed_kits(120), waiting_kits(65), waiting_kits(65, id: 3)]))
    == ["120 on 2027-02-15", "65 on 2027-05-03", "65 on 2027-06-01"]
}

// The ministry uses 69 cartons from July through September, and only 48 from August.
test "a lot that can't wait makes way by coming sooner, if its donor allows that" {
  full_room = lot_of(:pcr_tests, 187, "2027-10-01", "2028-12-31")
  short_dated = lot_of(:pcr_tests, 60, "2027-10-01", "2027-11-30", timing: :flexible, id: 2)
  expect deliveries_of(weigh([full_room, short_dated])) == ["187 on 2027-10-01", "60 on 2027-07-01"]
  expect deliveries_of(weigh([full_room, Lot { ..short_dated, timing: :can_wait }]))
    == ["127 on 2027-10-01", "60 on 2027-10-01"]
}

// Once the second lot has made way, the first one's last 30 cartons could come in the spring.
test "a lot finds a better date in the room that another has left for it" {
  short_dated = lot_of(:pcr_tests, 210, "2027-08-15", "2027-11-30", timing: :flexible)
  long_dated = lot_of(:pcr_tests, 140, "2027-02-15", "2028-08-31", timing: :flexible, id: 2)
  found = weigh([short_dated, long_dated], limit: 3)
  expect found.advice.map(advice => advice.schedule.cartons()) == [210, 140]
}

// The first lot is only in the third one's way until that has found a date of its own.
test "a lot isn't delayed, or said to make way, if all of it could keep its date" {
  lots = [
    lot_of(:respirators, 20, "2027-02-15", "2028-08-31", timing: :can_wait),
    lot_of(:gloves, 470, "2027-09-15", "2028-09-30", timing: :flexible, id: 2),
    lot_of(:respirators, 330, "2027-02-15", "2028-09-30", timing: :flexible, id: 3),
  ]

  advice = weigh(lots, limit: 1).advice_on(lots)
  expect advice.map(it => it.schedule.cartons()) == [20, 470, 242]
  expect january().date(advice[0].schedule.deliveries[0].day) == lots[0].arrives
  expect advice[0].makes_way_for == []
}

test "lots that expire long after the forecast make way like any others" {
  lots = [
    Lot { ..fixed_kits(120), expires: date("9999-12-31") },
    Lot { ..waiting_kits(130), expires: date("2031-01-01") },
  ]
  expect deliveries_of(weigh(lots)) == ["120 on 2027-02-15", "130 on 2027-06-01"]
}

// If lots made way for waste before they'd all found their dates, this would come to 397.
test "making way for waste costs none of the cartons that better dates would bring" {
  found = weigh([
    lot_of(:pcr_tests, 170, "2027-07-01", "2027-11-30", timing: :flexible),
    lot_of(:pcr_tests, 290, "2027-10-01", "2028-04-30", timing: :can_wait, id: 2),
    lot_of(:pcr_tests, 220, "2027-08-01", "2028-05-31", id: 3),
  ])

  expect found.cartons_useful() == 411
}

// The ministry needs 40 cartons of dressings a month, so 120 are only all used if they come by
// Saturday, May 1.
test "a lot comes a month sooner if it couldn't all be used from the Monday" {
  lot = lot_of(:dressings, 120, "2027-06-01", "2027-07-31", timing: :flexible)
  expect deliveries_of(weigh([lot])) == ["120 on 2027-04-01"]
  expect deliveries_of(weigh([Lot { ..lot, cartons: 117 }])) == ["117 on 2027-05-03"]
}

fn first_weekday_of(month: Month) -> Day {
  dates = month.name.first_day().through(month.name.last_day())
  january().day(dates.first_where(it => it.weekday() is not 6 | 7) else panic("a month has one"))
}

fn tried_days(pledge: Pledge) -> List<Day> {
  ([pledge.earliest, pledge.proposed] + january().months().map(first_weekday_of)).filter(
    day => pledge.earliest <= day <= pledge.latest
  )
}

// Each plan that comes of moving one of this lot's deliveries to another date that's tried.
fn plans_after_a_move(plan: Plan, mover: Size) -> List<Plan> {
  schedule = plan.schedules[mover]
  var plans = List<Plan>()
  for to in tried_days(schedule.pledge) {
    for delivery in schedule.deliveries {
      var trial = copy plan
      trial.adopt(mover, schedule.moved(delivery.day, to)) catch _ { continue }
      plans.push(trial)
    }
  }

  plans
}

// This tries every move on the daily plan, with none of the search's shortcuts.
test "no move would let about 5% more of a cut lot be used on one of its dates" (
  seed: u64,
  limit: DeliveryLimit,
) {
  plan = weigh(rival_lots(seed), limit: limit).plan
  for mover in 0..plan.schedules.size {
    for trial in plans_after_a_move(plan, mover) {
      for at, cut in plan.schedules {
        if at == mover or cut.cartons_left() == 0 { continue }
        more = min(max(1, cut.cartons() / 20), cut.cartons_left())
        var days = cut.deliveries.map(delivery => delivery.day)
        if days.is_empty() { days.push(cut.pledge.proposed) }
        expect days.all(day => trial.obstacle(at, cut.plus(day, more)) is not none)
      }
    }
  }
}

fn most_on(plan: Plan, at: Size, days: [Day]) -> Cartons {
  var schedule = Schedule.empty(plan.schedules[at].pledge)
  for day in days.sorted() {
    schedule = schedule.plus(day, filling.most_cartons(plan, at, schedule, day))
  }

  schedule.cartons()
}

// This too is on the daily plan, with none of the search's shortcuts.
test "no new date for one of a cut lot's own deliveries would send about 5% more of it" (
  seed: u64,
  limit: DeliveryLimit,
) {
  // Lots that are twice as large are more often split.
  lots = rival_lots(seed)[..each(1, 2, 4)].map(lot => Lot { ..lot, cartons: 2 * lot.cartons })
  plan = weigh(lots, limit: limit).plan
  for at, cut in plan.schedules {
    if cut.cartons_left() == 0 { continue }
    more = min(max(1, cut.cartons() / 20), cut.cartons_left())
    days = cut.deliveries.map(delivery => delivery.day)
    for from in days {
      for to in tried_days(cut.pledge).filter(day => day != from) {
        changed = days.map(day => if day == from { to } else { day })
        expect most_on(plan, at, changed) < cut.cartons() + more
      }
    }
  }
}

test "the example tells the same five stories in any month" {
  calendar = Calendar {
    today: date("2027-01-31").plus_months(each(0..12)) else panic("that's a date"),
  }

  lots = example.lots(calendar)
  found = weigh(lots, calendar: calendar)
  [gloves, rapid_tests, dressings, pcr_tests, respirators] =
    found.advice_on(lots) else panic("it has five lots")

  expect gloves.overflow is not none and gloves.schedule.cartons() == 600
  expect gloves.schedule.deliveries.size == 1 and gloves.cartons_if_unmoved < 600
  expect rapid_tests.fate.displacing > 0 and rapid_tests.schedule.cartons() == 0
  expect dressings.obstacle == :expires_unused and dressings.schedule.cartons() > 0
  expect pcr_tests.schedule.deliveries.size == 2
  expect respirators.cartons_if_unmoved == 40
}
