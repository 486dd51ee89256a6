// Small stockpiles in which two supplies compete for the shelves. The storekeeper tries every move
// of every delivery, and shares no code with the search.
import random { Rng }
import ./batch { Batch, Cartons, Day, Packing, Units }
import ./catalog { Store, Supply }
import ./fixtures { SmallDay, small_days }
import ./forecast { Forecast }
import ./periods { Periods }
import ./plan { Plan }
import ./planner { Cut, DeliveryLimit }
import ./schedule { Pledge, Schedule }
import ./stockpile { Stockpile }
import ./storekeeper

const supplies: List<Supply> = [:gloves, :dressings]
const tried_days: List<Day> = [0, 2, 3, 5, 6]

data Item { supply: Supply, batch: Batch }

// Both supplies have the same need, and each store has the same capacity.
data World { stock: List<Item>, needed: List<Units>, capacity: Int, pledges: List<Pledge> }

data Tally { unused: Int, peak_liters: Int }

fn draw_packing(edit rng: Rng) -> Packing {
  store: Store = if rng.below(6) == 0 { :cold } else { :main }
  Packing { pack_size: 1 + rng.below(2), liters: 1 + rng.below(3), store }
}

fn draw_pledge(edit rng: Rng, lot: Int) -> Pledge {
  (proposed, leeway) = (rng.below(4), rng.below(3))
  Pledge {
    lot,
    supply: supplies[rng.below(supplies.size)],
    packing: draw_packing(edit rng),
    cartons: 1 + rng.below(9),
    expires: 3 + rng.below(9),
    proposed,
    earliest: if leeway == 2 { min(proposed, 1) } else { proposed },
    latest: if leeway == 0 { proposed } else { small_days - 1 },
  }
}

fn draw_world(seed: u64) -> World {
  var rng = random.new(seed)
  stock = supplies.map(supply => Item {
    supply,
    batch: Batch {
      source: :ministry,
      packing: draw_packing(edit rng),
      cartons: rng.below(4),
      arrives: rng.below(6) - 2,
      expires: 2 + rng.below(10),
    },
  })

  needed = List.filled_by(small_days, _ => Units(1 + rng.below(4)))
  World {
    stock,
    needed,
    capacity: tally(stock, needed).peak_liters + rng.below(10),
    pledges: List.filled_by(2 + rng.below(4), lot => draw_pledge(edit rng, lot)),
  }
}

// They're in the order of their lots, so that in a tie an extra carton is used with its delivery.
fn batches_of(items: [Item], supply: Supply) -> List<Batch> {
  items
    .filter(item => item.supply == supply)
    .map(item => item.batch)
    .sorted_by(batch => if batch.source is :lot(lot) { lot } else { -1 })
}

fn tally(items: [Item], needed: [Units]) -> Tally {
  var unused = 0, liters = Map<(Store, Int), Int>()
  for supply in supplies {
    batches = batches_of(items, supply)
    ledger = storekeeper.keep_ledger(batches, needed)
    unused += ledger.left.sum()
    for at, batch in batches {
      packing = batch.packing
      for day, units in ledger.held[at] {
        liters.get_or_insert((packing.store, day), 0) += units.ceil_div(packing.pack_size)
          * packing.liters
      }
    }
  }

  Tally { unused, peak_liters: liters.values().max() else 0 }
}

fn World.wastes_nothing(self, gifts: [Item]) -> Bool {
  tally(@stock + gifts, @needed).unused == tally(@stock, @needed).unused
}

fn World.accepts(self, gifts: [Item]) -> Bool {
  tally(@stock + gifts, @needed).peak_liters <= @capacity and @wastes_nothing(gifts)
}

fn World.empty_plan(self) -> Plan {
  forecasts = Supply.all.map(supply => Forecast.play(batches_of(@stock, supply), [], @needed))
  Plan.empty(Stockpile(small_days, forecasts, Store.all.map(_ => @capacity)), @pledges)
    else panic("the stock fits")
}

fn gifts_in(plan: Plan) -> List<Item> {
  supplies.flat_map(supply => plan.outcome.forecast(supply).gifts
    .map(batch => Item { supply, batch }))
}

fn is_allowed(pledge: Pledge, day: Day) -> Bool {
  pledge.earliest <= day <= pledge.latest
    and (tried_days.has(day) or day == pledge.proposed or day == pledge.earliest)
}

// The gifts once a delivery has moved, and how far it then is from its proposed day.
data Moved { lot: Int, from: Day, to: Day, distance: Int, gifts: List<Item> }

// Every way to move one delivery of a lot other than this one.
fn World.moves(self, gifts: [Item], cut_lot: Int) -> List<Moved> {
  var found = List<Moved>()
  for at, gift in gifts {
    :lot(lot) = gift.batch.source else panic("a gift comes from a lot")
    for to in 0..small_days {
      if lot == cut_lot or not is_allowed(@pledges[lot], to) { continue }
      var after: List<Item> = gifts
      after[at].batch.arrives = to
      distance = (to - @pledges[lot].proposed).abs()
      found.push(Moved { lot, from: gift.batch.arrives, to, distance, gifts: after })
    }
  }

  found
}

// One more carton of a lot, for each of the days that it's judged on.
fn extras_of(schedule: Schedule) -> List<Item> {
  pledge = schedule.pledge
  var days = schedule.deliveries.map(delivery => delivery.day)
  if days.is_empty() { days.push(pledge.proposed) }
  days.map(day => Item { supply: pledge.supply, batch: pledge.batch(day, 1) })
}

// Tries every way to share up to `left` more cartons among the extras' days.
fn World.most_added(self, gifts: [Item], extras: [Item], left: Int) -> Int {
  extra = extras.first() else return 0
  without = @most_added(gifts, extras[1..], left)
  if left == 0 or not @accepts(gifts + [extra]) { return without }
  max(without, 1 + @most_added(gifts + [extra], extras, left - 1))
}

fn World.plan_before_making_way(self, limit: DeliveryLimit) -> Plan {
  var plan = @empty_plan()
  planner.fill(edit plan)
  planner.improve_days(edit plan, tried_days, limit)
  plan
}

fn World.final_plan(self, limit: DeliveryLimit) -> Plan {
  var plan = @empty_plan()
  planner.fill(edit plan)
  planner.best_plan(plan, tried_days, limit).plan
}

// The gifts if all of a lot's deliveries gave way to this one.
fn instead(gifts: [Item], pledge: Pledge, day: Day, cartons: Cartons) -> List<Item> {
  gifts.filter(gift => gift.batch.source != :lot(pledge.lot))
    + [Item { supply: pledge.supply, batch: pledge.batch(day, cartons) }]
}

// Few worlds have a lot whose choices change late in the search, so each run tries several.
fn worlds_from(seed: u64) -> List<World> {
  List.filled_by(40, at => draw_world(seed *% 40 +% u64(at)))
}

test "no carton is kept back that its own lot could send on another day" (
  seed: u64,
  limit: DeliveryLimit,
) {
  for world in worlds_from(seed) {
    plan = world.final_plan(limit)
    gifts = gifts_in(plan)
    for schedule in plan.schedules {
      pledge = schedule.pledge
      for day in 0..small_days {
        if schedule.cartons_left() == 0 or not is_allowed(pledge, day) { continue }
        expect not world.accepts(instead(gifts, pledge, day, schedule.cartons() + 1))
        if schedule.deliveries.size < limit {
          extra = Item { supply: pledge.supply, batch: pledge.batch(day, 1) }
          expect not world.accepts(gifts + [extra])
        }
      }
    }
  }
}

// How many of a lot's cartons go, one at a time, on these days from the earliest on.
fn World.filled_afresh(self, gifts: [Item], pledge: Pledge, days: [Day]) -> Int {
  var sent = gifts.filter(gift => gift.batch.source != :lot(pledge.lot)), count = 0
  for day in days.sorted() {
    carton = Item { supply: pledge.supply, batch: pledge.batch(day, 1) }
    while count < pledge.cartons and @accepts(sent + [carton]) {
      sent.push(carton)
      count += 1
    }
  }

  count
}

// What a lot would send for each new day that one of its deliveries could be given.
fn World.new_days(self, gifts: [Item], schedule: Schedule) -> List<(Day, Int)> {
  days = schedule.deliveries.map(delivery => delivery.day)
  var found = List<(Day, Int)>()
  for at, from in days {
    for to in 0..small_days {
      if to == from or not is_allowed(schedule.pledge, to) { continue }
      changed = days[..at] + [to] + days[at + 1..]
      found.push((to, @filled_afresh(gifts, schedule.pledge, changed)))
    }
  }

  found
}

test "no carton is kept back that a new day for one of its lot's deliveries would send" (
  seed: u64,
  limit: DeliveryLimit,
) {
  for world in worlds_from(seed) {
    plan = world.final_plan(limit)
    for schedule in plan.schedules {
      if schedule.cartons_left() == 0 { continue }
      for (_, cartons) in world.new_days(gifts_in(plan), schedule) {
        expect cartons <= schedule.cartons()
      }
    }
  }
}

// These lots are so small that one carton is always over 5%.
test "no carton is kept back, for room or for waste, that one move would let be used" (
  seed: u64,
  limit: DeliveryLimit,
) {
  for world in worlds_from(seed) {
    plan = world.final_plan(limit)
    gifts = gifts_in(plan)
    for schedule in plan.schedules {
      if schedule.cartons_left() == 0 { continue }
      extras = extras_of(schedule)
      expect not extras.any(extra => world.accepts(gifts + [extra]))
      for moved in world.moves(gifts, schedule.pledge.lot) {
        expect not extras.any(extra => world.accepts(moved.gifts + [extra]))
      }
    }
  }
}

test "allowing more deliveries never lowers the total" (seed: u64) {
  limits: List<DeliveryLimit> = [1, 2, 3]
  for world in worlds_from(seed) {
    totals =
      limits.map(limit => gifts_in(world.final_plan(limit)).sum(gift => Int(gift.batch.cartons)))
    expect totals == totals.sorted()
  }
}

test "making way costs no carton, store or donor anything" (
  seed: u64,
  limit: DeliveryLimit,
  kind: Cut,
) {
  world = draw_world(seed)
  before = world.plan_before_making_way(limit)
  var plan = copy before
  moves = planner.make_way(edit plan, tried_days, kind)

  expect world.accepts(gifts_in(plan))
  expect moves.is_empty() == (plan.schedules == before.schedules)
  for at, schedule in plan.schedules {
    expect schedule.cartons() >= before.schedules[at].cartons()
    expect schedule.deliveries.size <= limit
    expect schedule.deliveries.all(delivery => is_allowed(schedule.pledge, delivery.day))
  }
}

test "no move gains more than the one that's made, or as much on a nearer day" (
  seed: u64,
  limit: DeliveryLimit,
  kind: Cut,
) {
  world = draw_world(seed)
  before = world.plan_before_making_way(limit)
  var plan = copy before
  made = planner.make_way(edit plan, tried_days, kind).first() else return

  cut = before.schedules[made.helped]
  scores = Map.of(world.moves(gifts_in(before), cut.pledge.lot), moved => {
    gain = world.most_added(moved.gifts, extras_of(cut), cut.cartons_left())
    ((moved.lot, moved.from, moved.to), (gain, -moved.distance))
  })

  expect scores.get((Int(made.mover), made.from, made.to)) == scores.values().max()
}

// With one lot, nothing else in the plan changes while its days do.
test "a delivery's new day is the one that gains most, and in a tie the nearest" (seed: u64) {
  (first, second) = each((0, 3), (3, 6), (5, 6))
  for drawn in worlds_from(seed) {
    pledge = Pledge { ..drawn.pledges[0], cartons: 30, earliest: 0, latest: small_days - 1 }
    world = World { ..drawn, pledges: [pledge] }
    var plan = world.empty_plan()
    plan.adopt(0, Schedule.empty(pledge).plus(first, 1).plus(second, 1)) catch _ { continue }
    planner.fill(edit plan)

    before = copy plan.schedules[0]
    choices = world.new_days(gifts_in(plan), before)
    planner.change_days(edit plan, tried_days)
    after = plan.schedules[0]
    most = max(before.cartons(), choices.map(it => it.1).max() else 0)
    expect after.cartons() == most
    if most == before.cartons() { expect after == before }

    nearest = choices.filter(it => it.1 == most).map(it => (it.0 - pledge.proposed).abs()).min()
    for delivery in after.deliveries.filter(it => it.day != first and it.day != second) {
      expect (delivery.day - pledge.proposed).abs() == nearest
    }
  }
}

test "a condensed plan takes as many cartons as the daily one" (seed: u64, day: SmallDay) {
  plan = draw_world(seed).plan_before_making_way(2)
  periods = Periods(plan, [day])
  condensed = periods.condense(plan)
  for at, schedule in plan.schedules {
    if day < schedule.pledge.earliest or day > schedule.pledge.latest { continue }
    afresh = Schedule.empty(condensed.schedules[at].pledge)
    expect planner.most_cartons(condensed, at, afresh, periods.number(day))
      == planner.most_cartons(plan, at, Schedule.empty(schedule.pledge), day)
  }
}
