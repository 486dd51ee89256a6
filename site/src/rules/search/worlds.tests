// What the search's tests share: stockpiles, and lots to offer them, that are small enough for the
// storekeeper to judge every choice that the search had.
import random { Rng }
import ../batch { Batch, Cartons, Day, Packing, Units }
import ../catalog { Store, Supply }
import ../fixtures { SmallBatch, SmallCount, as_stock, as_units, glove_stockpile, small_days }
import ../forecast { Forecast }
import ../plan { Plan }
import ../schedule { DeliveryLimit, Pledge, Schedule }
import ../stockpile { Stockpile }
import ../storekeeper { Item }
import ./filling
import ./own_dates
import ./planner

pub const every_day: List<Day> = [0, 1, 2, 3, 4, 5, 6, 7]
pub const tried_days: List<Day> = [0, 2, 3, 5, 6]

// Every supply has the same need, and every store the same capacity.
pub data World { stock: List<Item>, needed: List<Units>, capacity: Int, pledges: List<Pledge> }

// The stores hold the ministry's own stock, with this many liters to spare at their fullest.
fn World.new(stock: [Item], needed: [Units], spare_liters: Int, pledges: [Pledge]) -> World {
  capacity = storekeeper.tally(stock, needed).peak_liters + spare_liters
  World { stock, needed, capacity, pledges }
}

pub fn World.accepts(self, gifts: [Item]) -> Bool {
  storekeeper.accepts(@stock, gifts, @needed, @capacity)
}

pub fn World.stockpile(self) -> Stockpile {
  forecasts =
    Supply.all.map(supply => Forecast.play(storekeeper.batches_of(@stock, supply), [], @needed))
  Stockpile(small_days, forecasts, Store.all.map(_ => @capacity))
}

pub fn World.unmoved_plan(self) -> Plan { filling.on_proposed_days(@stockpile(), @pledges) }

pub fn World.plan_before_making_way(self, limit: DeliveryLimit) -> Plan {
  var plan = @unmoved_plan()
  own_dates.move_or_split_lots(edit plan, tried_days, limit)
  plan
}

pub fn World.final_plan(self, limit: DeliveryLimit, days: [Day] = tried_days) -> Plan {
  planner.best_plan(@unmoved_plan(), days, limit).plan
}

// The best plan for a ministry that uses one carton of gloves on each of eight days.
pub fn planned(stock: [Batch], capacity: Int, pledges: [Pledge], limit: DeliveryLimit = 1) -> Plan {
  start = filling.on_proposed_days(glove_stockpile(stock, [10; 8], capacity), pledges)
  planner.best_plan(start, every_day, limit).plan
}

pub fn deliveries(plan: Plan, at: Size = 0) -> List<(Day, Cartons)> {
  plan.schedules[at].deliveries.map(delivery => (delivery.day, delivery.cartons))
}

pub fn is_allowed(pledge: Pledge, day: Day) -> Bool {
  pledge.earliest <= day <= pledge.latest
    and (tried_days.has(day) or day == pledge.proposed or day == pledge.earliest)
}

pub fn gifts_in(plan: Plan) -> List<Item> {
  Supply.all.flat_map(supply => plan.outcome.forecast(supply).gifts
    .map(batch => Item { supply, batch }))
}

pub fn gift_of(pledge: Pledge, day: Day, cartons: Cartons) -> Item {
  Item { supply: pledge.supply, batch: pledge.batch(day, cartons) }
}

// One more carton of a lot, for each of the days that it's judged on.
pub fn extras_of(schedule: Schedule) -> List<Item> {
  pledge = schedule.pledge
  var days = schedule.deliveries.map(delivery => delivery.day)
  if days.is_empty() { days.push(pledge.proposed) }
  days.map(day => gift_of(pledge, day, 1))
}

// A world of gloves alone, made of a test's own parameters so that one that fails can be shrunk.
// Each lot comes with whether it can move.
pub fn glove_world(
  stock: [SmallBatch],
  needs: [SmallCount],
  spare_liters: Int,
  lots: [(SmallBatch, Bool)],
) -> World {
  items = as_stock(stock).map(batch => Item { supply: :gloves, batch })
  World(items, as_units(needs), spare_liters, small_pledges(lots))
}

fn small_pledges(lots: [(SmallBatch, Bool)]) -> List<Pledge> {
  List.filled_by(min(lots.size, 4), at => {
    (small, can_move) = lots[at]
    batch = small.given_by(:lot(at))
    proposed = max(0, batch.arrives)
    Pledge {
      lot: at,
      supply: :gloves,
      packing: batch.packing,
      cartons: batch.cartons,
      expires: batch.expires,
      proposed,
      earliest: if can_move { 0 } else { proposed },
      latest: if can_move { small_days } else { proposed },
    }
  })
}

// Few worlds have a lot whose choices change late in the search, so each run tries several.
pub fn worlds_from(seed: u64) -> List<World> {
  List.filled_by(40, at => draw_world(seed *% 40 +% u64(at)))
}

const supplies: List<Supply> = [:gloves, :dressings]

// A world in which two supplies compete for the shelves.
pub fn draw_world(seed: u64) -> World {
  var rng = random.new(seed)
  stock = supplies.map(supply => Item {
    supply,
    batch: Batch {
      source: :ministry,
      packing: draw_packing(edit rng),
      cartons: rng.below(4),
      arrives: rng.below(6) - 2,
      expires: 2 + rng.below(10),
    },
  })

  needed = List.filled_by(small_days, _ => Units(1 + rng.below(4)))
  spare_liters = rng.below(10)
  pledges = List.filled_by(2 + rng.below(4), lot => draw_pledge(edit rng, lot))
  World(stock, needed, spare_liters, pledges)
}

fn draw_pledge(edit rng: Rng, lot: Int) -> Pledge {
  (proposed, leeway) = (rng.below(4), rng.below(3))
  Pledge {
    lot,
    supply: supplies[rng.below(supplies.size)],
    packing: draw_packing(edit rng),
    cartons: 1 + rng.below(9),
    expires: 3 + rng.below(9),
    proposed,
    earliest: if leeway == 2 { min(proposed, 1) } else { proposed },
    latest: if leeway == 0 { proposed } else { small_days - 1 },
  }
}

fn draw_packing(edit rng: Rng) -> Packing {
  store: Store = if rng.below(6) == 0 { :cold } else { :main }
  Packing { pack_size: 1 + rng.below(2), liters: 1 + rng.below(3), store }
}
