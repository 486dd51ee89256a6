import ./batch { Packing }
import ./catalog { Store }
import ./example
import ./fixtures { date, deliveries_of, january, lot_of, weigh }

// From March 15 through July the ministry uses 8,775 + 4 × 16,000 dressings. Its own last 4,775
// keep until August, so they aren't displaced.
test "a short-dated lot is cut to the whole cartons that can be used in time" {
  advice = weigh([lot_of(:dressings, 300, "2027-03-15", "2027-07-31")]).advice[0]
  expect advice.fate == Fate { gained: 72_775, expired: 47_225 }
  expect advice.schedule.cartons() == 181 and advice.obstacle == :expires_unused
}

// The ministry has 80,000 kits that expire by the end of September, and needs 74,400 until then.
test "kits that would all be used are still no gain while the ministry has too many" {
  advice = weigh([lot_of(:rapid_tests, 20, "2027-06-01", "2027-08-31")]).advice[0]
  expect advice.fate == Fate { displacing: 10_000 }
  expect advice.schedule.cartons() == 0 and advice.obstacle == :displaces_stock
}

test "two lots of one supply share its need, whichever was entered first" {
  later = lot_of(:dressings, 100, "2027-04-01", "2027-06-30", id: 1)
  sooner = lot_of(:dressings, 60, "2027-04-01", "2027-05-31", id: 2)
  found = weigh([later, sooner])
  expect found.advice_on([later, sooner]).map(advice => advice.fate)
    == [Fate { gained: 24_000, expired: 16_000 }, Fate { gained: 24_000 }]
  expect (found.cartons_offered(), found.cartons_useful()) == (160, 120)
}

test "a lot is only told of an overflow that it has a part in" {
  bulky = lot_of(:pcr_tests, 300, "2027-02-01", "2028-12-31", id: 1)
  late = lot_of(:pcr_tests, 5, "2028-10-01", "2028-12-31", id: 2)
  found = weigh([bulky, late])

  // On February 1 the ministry has 58 cartons left, and 358 cartons take 2,864 of 1,500 liters.
  expect found.advice[0].overflow?.liters == 1_364
  expect found.advice[1].overflow is none
}

// The ministry's saline waits behind the lot. So on October 1 the cool room has 590 cartons of that
// and 120 of rapid test kits, which take 14,240 of its 14,000 liters.
test "a lot is told of an overflow that it causes in another store" {
  lot = lot_of(:saline, 600, "2027-01-08", "2027-10-31")
  found = weigh([Lot { ..lot, packing: Packing { ..lot.packing, liters: 8, store: :main } }])
  expect found.advice[0].overflow?.store == :cool and found.advice[0].overflow?.liters == 240
}

// The lots take next to no room, and meet all the need until they expire. With two, neither makes
// any difference that the other wouldn't.
test "a store overflows as offered exactly when some lot says so, and it's never a bystander" {
  (supply, store, months) = (each(Supply.all), each(Store.all), each(4, 8, 9, 14))
  lot = Lot {
    ..lot_of(supply, 50, "2027-01-08", "2027-01-08"),
    packing: Packing { pack_size: 20_000, liters: 1, store },
    expires: january().month(months).name.last_day(),
  }

  bystander = lot_of(supply, 1, "2028-12-01", "2028-12-31", id: 3)
  found = weigh(each([lot], [lot, Lot { ..lot, id: 2 }]) + [bystander])
  overflows = Store.all.flat_map(it => found.as_offered.overflows(it))
  expect found.advice.any(it => it.overflow is not none) == not overflows.is_empty()
  expect found.advice.filter_map(it => it.overflow).all(told => overflows.has(told))
  expect found.advice_for(3)?.overflow is none
}

test "a lot whose only date has passed is left out, and the rest keep their own advice" {
  found = weigh([
    lot_of(:gloves, 9, "2027-01-07", "2028-01-01", id: 4),
    lot_of(:gloves, 7, "2027-09-01", "2028-06-01", id: 5),
  ])

  expect found.advice_for(4) is none and found.advice_for(5)?.schedule.cartons() == 7
  expect found.cartons_offered() == 16
}

// The ministry needs 40 cartons of dressings a month, so 120 are only all used if they come by
// Saturday, May 1.
test "a lot comes a month sooner if it couldn't all be used from the Monday" {
  lot = lot_of(:dressings, 120, "2027-06-01", "2027-07-31", timing: :flexible)
  expect deliveries_of(weigh([lot])) == ["120 on 2027-04-01"]
  expect deliveries_of(weigh([Lot { ..lot, cartons: 117 }])) == ["117 on 2027-05-03"]
}

test "the example tells the same five stories in any month" {
  calendar = Calendar {
    today: date("2027-01-31").plus_months(each(0..12)) else panic("that's a date"),
  }

  lots = example.lots(calendar)
  found = weigh(lots, calendar: calendar)
  [gloves, rapid_tests, dressings, pcr_tests, respirators] =
    found.advice_on(lots) else panic("it has five lots")

  expect gloves.overflow is not none and gloves.schedule.cartons() == 600
  expect gloves.schedule.deliveries.size == 1 and gloves.cartons_if_unmoved < 600
  expect rapid_tests.fate.displacing > 0 and rapid_tests.schedule.cartons() == 0
  expect dressings.obstacle == :expires_unused and dressings.schedule.cartons() > 0
  expect pcr_tests.schedule.deliveries.size == 2
  expect respirators.cartons_if_unmoved == 40
}
