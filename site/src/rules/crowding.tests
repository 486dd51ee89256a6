// Small stockpiles in which two supplies compete for the shelves. The storekeeper tries every move
// of every delivery, and shares no code with the search.
import random { Rng }
import ./batch { Batch, Day, Packing, Units }
import ./catalog { Store, Supply }
import ./fixtures { small_days }
import ./forecast { Forecast }
import ./plan { Plan }
import ./planner { DeliveryLimit }
import ./schedule { Pledge }
import ./stockpile { Stockpile }
import ./storekeeper

const supplies: List<Supply> = [:gloves, :dressings]
const tried_days: List<Day> = [0, 2, 3, 5, 6]

data Item { supply: Supply, batch: Batch }

// Both supplies have the same need, and each store has the same capacity.
data World { stock: List<Item>, needed: List<Units>, capacity: Int, pledges: List<Pledge> }

data Tally { unused: Int, peak_liters: Int }

fn draw_packing(edit rng: Rng) -> Packing {
  store: Store = if rng.below(6) == 0 { :cold } else { :main }
  Packing { pack_size: 1 + rng.below(2), liters: 1 + rng.below(3), store }
}

fn draw_pledge(edit rng: Rng, lot: Int) -> Pledge {
  (proposed, leeway) = (rng.below(4), rng.below(3))
  Pledge {
    lot,
    supply: supplies[rng.below(supplies.size)],
    packing: draw_packing(edit rng),
    cartons: 1 + rng.below(9),
    expires: 3 + rng.below(6),
    proposed,
    earliest: if leeway == 2 { min(proposed, 1) } else { proposed },
    latest: if leeway == 0 { proposed } else { small_days - 1 },
  }
}

fn draw_world(edit rng: Rng) -> World {
  stock = supplies.map(supply => Item {
    supply,
    batch: Batch {
      source: :ministry,
      packing: draw_packing(edit rng),
      cartons: rng.below(4),
      arrives: rng.below(4),
      expires: 2 + rng.below(7),
    },
  })

  needed = List.filled_by(small_days, _ => Units(1 + rng.below(4)))
  World {
    stock,
    needed,
    capacity: tally(stock, needed).peak_liters + rng.below(10),
    pledges: List.filled_by(2 + rng.below(4), lot => draw_pledge(edit rng, lot)),
  }
}

fn batches_of(items: [Item], supply: Supply) -> List<Batch> {
  items.filter(item => item.supply == supply).map(item => item.batch)
}

fn tally(items: [Item], needed: [Units]) -> Tally {
  var unused = 0, liters = Map<(Store, Int), Int>()
  for supply in supplies {
    batches = batches_of(items, supply)
    ledger = storekeeper.keep_ledger(batches, needed)
    unused += ledger.left.sum()
    for at, batch in batches {
      packing = batch.packing
      for day, units in ledger.held[at] {
        liters.get_or_insert((packing.store, day), 0) += units.ceil_div(packing.pack_size)
          * packing.liters
      }
    }
  }

  Tally { unused, peak_liters: liters.values().max() else 0 }
}

fn World.wastes_nothing(self, gifts: [Item]) -> Bool {
  tally(@stock + gifts, @needed).unused == tally(@stock, @needed).unused
}

fn World.accepts(self, gifts: [Item]) -> Bool {
  tally(@stock + gifts, @needed).peak_liters <= @capacity and @wastes_nothing(gifts)
}

fn World.empty_plan(self) -> Plan {
  forecasts = Supply.all.map(supply => Forecast.play(batches_of(@stock, supply), [], @needed))
  Plan.empty(Stockpile(small_days, forecasts, Store.all.map(_ => @capacity)), @pledges)
    else panic("the stock fits")
}

fn gifts_in(plan: Plan) -> List<Item> {
  supplies.flat_map(supply => plan.outcome.forecast(supply).gifts
    .map(batch => Item { supply, batch }))
}

fn is_allowed(pledge: Pledge, day: Day) -> Bool {
  pledge.earliest <= day <= pledge.latest
    and (tried_days.has(day) or day == pledge.proposed or day == pledge.earliest)
}

// Every way to move one delivery of a lot other than this one.
fn World.after_one_move(self, gifts: [Item], lot: Int) -> List<List<Item>> {
  var found = List<List<Item>>()
  for at, gift in gifts {
    :lot(other) = gift.batch.source else panic("a gift comes from a lot")
    for day in 0..small_days {
      if other == lot or not is_allowed(@pledges[other], day) { continue }
      var moved: List<Item> = gifts
      moved[at].batch.arrives = day
      found.push(moved)
    }
  }

  found
}

// These lots are so small that one carton is always over 5%.
test "no carton is kept back for room that one move would free" (seed: u64, limit: DeliveryLimit) {
  var rng = random.new(seed)
  world = draw_world(edit rng)
  var plan = world.empty_plan()
  planner.fill(edit plan)
  planner.improve_days(edit plan, tried_days, limit)

  gifts = gifts_in(plan)
  for schedule in plan.schedules {
    if schedule.cartons_left() == 0 { continue }
    pledge = schedule.pledge
    var days = schedule.deliveries.map(delivery => delivery.day)
    if days.is_empty() { days.push(pledge.proposed) }
    extras = days.map(day => Item { supply: pledge.supply, batch: pledge.batch(day, 1) })
    expect not extras.any(extra => world.accepts(gifts + [extra]))

    is_short_of_room = extras.any(extra => world.wastes_nothing(gifts + [extra]))
    if not is_short_of_room { continue }
    for moved in world.after_one_move(gifts, pledge.lot) {
      expect not extras.any(extra => world.accepts(moved + [extra]))
    }
  }
}
