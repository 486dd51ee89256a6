// What the rules' tests share: short ways to write batches, stockpiles and lots, and to weigh them.
import random
import time { Date }
import ./assessment { Assessment }
import ./batch { Batch, Cartons, Day, Packing, Source, Units }
import ./calendar { Calendar, Month }
import ./catalog { Store, Supply }
import ./forecast { Forecast }
import ./lot { Lot, Timing }
import ./margins { Margins }
import ./ministry
import ./outlook { Outlook }
import ./plan { Plan }
import ./schedule { DeliveryLimit, Pledge }
import ./stockpile { Stockpile }

// Ten units to a carton, which takes one liter of the main store.
pub const tens = Packing { pack_size: 10, liters: 1, store: :main }

pub fn own(cartons: Cartons, arrives: Day, expires: Day) -> Batch {
  Batch { source: :ministry, packing: tens, cartons, arrives, expires }
}

pub fn gift(cartons: Cartons, arrives: Day, expires: Day, lot: Int = 1) -> Batch {
  Batch { source: :lot(lot), packing: tens, cartons, arrives, expires }
}

// Generated tests use a world that's small enough for batches to compete in.
pub const small_days = 8

pub type SmallDay = Int where -1 <= it <= small_days
pub type SmallCount = Int where 0 <= it <= 6
pub type SmallSize = Int where 1 <= it <= 4

pub data SmallBatch {
  cartons: SmallCount,
  pack_size: SmallSize,
  liters: SmallSize,
  store: Store,
  arrives: SmallDay,
  expires: SmallDay,
}

pub fn SmallBatch.given_by(self, source: Source) -> Batch {
  packing = Packing { pack_size: @pack_size, liters: @liters, store: @store }
  Batch { source, packing, cartons: @cartons, arrives: @arrives, expires: @expires }
}

pub fn as_stock(batches: [SmallBatch]) -> List<Batch> {
  batches.map(batch => batch.given_by(:ministry))
}

pub fn as_gifts(batches: [SmallBatch]) -> List<Batch> {
  List.filled_by(batches.size, at => batches[at].given_by(:lot(at)))
}

pub fn as_units(counts: [SmallCount]) -> List<Units> { counts.map(count => Units(count)) }

// A stockpile that has and needs nothing but gloves. Each of its stores has the same capacity.
pub fn glove_stockpile(stock: [Batch], needed: [Units], capacity: Int) -> Stockpile {
  forecasts = Supply.all.map(supply => if supply == :gloves {
    Forecast.play(stock, [], needed)
  } else {
    Forecast.play([], [], List.filled(needed.size, Units(0)))
  })

  Stockpile(needed.size, forecasts, Store.all.map(_ => capacity))
}

// A lot of gloves that could come on any day from `proposed` through `latest`.
pub fn pledge(cartons: Cartons, proposed: Day, latest: Day, expires: Day, lot: Int = 1) -> Pledge {
  Pledge {
    lot,
    supply: :gloves,
    packing: tens,
    cartons,
    expires,
    proposed,
    earliest: proposed,
    latest,
  }
}

pub fn empty_plan(baseline: Stockpile, pledges: [Pledge]) -> Plan {
  Plan.empty(baseline, pledges) else panic("the stock fits")
}

pub fn date(text: Str) -> Date { Date.parse(text) else panic("that isn't a date") }

// Tests of the made-up ministry are on this Friday, unless they name another day.
pub fn january() -> Calendar { Calendar { today: date("2027-01-08") } }

pub fn lot_of(
  supply: Supply,
  cartons: Cartons,
  arrives: Str,
  expires: Str,
  timing: Timing = :fixed,
  id: Int = 1,
) -> Lot {
  packing = ministry.usual_packing(supply)
  Lot {
    id,
    supply,
    code: "",
    packing,
    cartons,
    arrives: date(arrives),
    expires: date(expires),
    timing,
  }
}

// The defaults are a new offer's.
pub fn weigh(
  lots: [Lot],
  limit: DeliveryLimit = 2,
  margins: Margins = Margins {},
  calendar: Calendar = january(),
) -> Assessment {
  assessment.assess(calendar, Outlook(calendar, margins), lots, limit)
}

// A line for each lot in order of id, such as "48 on 2027-03-01, 187 on 2027-06-01".
pub fn deliveries_of(found: Assessment) -> List<Text> {
  found.advice.sorted_by(advice => advice.lot.id).map(advice => {
    advice.schedule.deliveries.map(it => "{it.cartons} on {found.calendar.date(it.day)}").join(", ")
  })
}

// Four lots of one supply, packed as usual, which compete for its need as well as for its store.
pub fn rival_lots(seed: u64) -> List<Lot> {
  var rng = random.new(seed)
  supply = Supply.all[rng.below(Supply.all.size)]
  List.filled_by(4, at => {
    month = 1 + rng.below(10)
    Lot {
      id: at + 1,
      supply,
      code: "",
      packing: ministry.usual_packing(supply),
      cartons: 10 + 10 * rng.below(30),
      arrives: january().month(month).name.first_day(),
      expires: january().month(month + 1 + rng.below(12)).name.last_day(),
      timing: Timing.all[rng.below(Timing.all.size)],
    }
  })
}

// The days that the page should try for a lot, worked out from real dates.
pub fn dates_tried_for(pledge: Pledge) -> List<Day> {
  ([pledge.earliest, pledge.proposed] + january().months().map(first_weekday_of)).filter(
    day => pledge.earliest <= day <= pledge.latest
  )
}

fn first_weekday_of(month: Month) -> Day {
  dates = month.name.first_day().through(month.name.last_day())
  january().day(dates.first_where(it => it.weekday() is not 6 | 7) else panic("a month has one"))
}
