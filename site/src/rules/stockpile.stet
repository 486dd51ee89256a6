// The whole stockpile: a forecast for each supply, and the shelf space that they share.
import ./batch { Day, Units }
import ./catalog { Store, Supply }
import ./forecast { Forecast, batches_of, follows_formula, is_drawn_after }
import ./formula
import ./track { Track }

// `forecasts` has an item for each supply. `capacities` and `loads` have one for each store, in
// liters, and a load has a figure for each day.
pub type Stockpile {
  pub readonly days: Size,
  pub readonly forecasts: List<Forecast>,
  pub readonly capacities: List<Int>,
  pub readonly loads: List<List<Int>>,
}
  claim @forecasts.size == Supply.all.size
  claim @capacities.size == Store.all.size and @loads.size == Store.all.size
  claim every forecast in @forecasts { forecast.needed.size == @days }
  claim every load in @loads { load.size == @days }
  // A store's load is the space that all the cartons on its shelves take up.
  claim every store: Store {
    every day in 0..@days {
      @loads[Int(store)][day] == liters_held(@forecasts, store, day)
    }
  }

pub spec fn liters_held(forecasts: [Forecast], store: Store, day: Int) -> Int {
  forecasts.sum(forecast => liters_in(forecast.tracks, store, day))
}

pub spec fn liters_in(tracks: [Track], store: Store, day: Int) -> Int {
  tracks.sum(track => {
    packing = track.batch.packing
    cartons = Int(track.held.get(day) else 0).ceil_div(packing.pack_size)
    if packing.store == store { cartons * packing.liters } else { 0 }
  })
}

pub fn Stockpile.new(days: Size, forecasts: [Forecast], capacities: [Int]) -> Stockpile {
  require forecasts.size == Supply.all.size and capacities.size == Store.all.size
  require forecasts.all(forecast => forecast.needed.size == days)
  claim result.forecasts == forecasts and result.capacities == capacities

  var loads = List<List<Int>>()
  for store in Store.all { loads.push(total_load(days, forecasts, store)) }
  Stockpile { days, forecasts, capacities, loads }
}

fn total_load(days: Size, forecasts: [Forecast], store: Store) -> List<Int> {
  proved require every forecast in forecasts { forecast.needed.size == days }
  claim result.size == days
  claim every day in 0..days { result[day] == liters_held(forecasts, store, day) }

  var load = List.filled(days, 0)
  for forecast in forecasts { add_load(edit load, forecast.tracks, store, 1) }

  load
}

// Puts these tracks' cartons on a store's load, or takes them off it if `sign` is -1.
fn add_load(edit load: List<Int>, tracks: [Track], store: Store, sign: Int) {
  proved require every track in tracks { track.held.size == load.size }
  proved require sign == 1 or sign == -1
  claim load.size == old load.size
  claim every day in 0..load.size {
    load[day] == (old load)[day] + sign * liters_in(tracks, store, day)
  }

  for track in tracks {
    packing = track.batch.packing
    if packing.store != store { continue }
    for day, held in track.held {
      if held > 0 { load[day] += sign * packing.liters_for(held) }
    }
  }
}

pub fn Stockpile.forecast(self, supply: Supply) -> read Forecast { @forecasts[Int(supply)] }

pub fn Stockpile.capacity(self, store: Store) -> Int { @capacities[Int(store)] }

pub fn Stockpile.load(self, store: Store) -> [Int] { @loads[Int(store)] }

// Whether this has the same stock and stores as `slower`, no gifts, and at least as much use of
// each supply on every day.
pub spec fn Stockpile.is_no_slower_than(self, slower: Stockpile) -> Bool {
  @days == slower.days and @capacities == slower.capacities and every supply: Supply {
    @forecast(supply).gifts.is_empty()
      and @forecast(supply).stock == slower.forecast(supply).stock
      and formula.needs_no_less(slower.forecast(supply).needed, @forecast(supply).needed)
  }
}

// The load that a store would have if this were the forecast for `supply`.
pub fn Stockpile.load_with(self, supply: Supply, forecast: Forecast, store: Store) -> List<Int> {
  require forecast.needed.size == @days
  claim result.size == @days
  claim every day in 0..@days {
    result[day] == liters_held(@forecasts.with_item_at(Int(supply), forecast), store, day)
  }

  var load = copy @loads[Int(store)]
  add_load(edit load, @forecasts[Int(supply)].tracks, store, -1)
  add_load(edit load, forecast.tracks, store, 1)
  load
}

pub fn Stockpile.set_forecast(edit self, supply: Supply, take forecast: Forecast) {
  require forecast.needed.size == @days
  claim @forecasts == (old @forecasts).with_item_at(Int(supply), old forecast)
  claim @capacities == old @capacities and @days == old @days

  var loads = List<List<Int>>()
  for store in Store.all { loads.push(@load_with(supply, forecast, store)) }
  @loads = loads
  @forecasts[Int(supply)] = forecast
}

// The days from `first` through `last` on which a store holds too much, and the most that it's
// over.
pub data Overflow { store: Store, first: Day, last: Day, liters: Int }

// Returns each unbroken run of days on which a store is over its capacity.
pub fn Stockpile.overflows(self, store: Store) -> List<Overflow> {
  // No day over capacity is missed, and no other day is reported.
  claim every run in result { run.store == store and 0 <= run.first <= run.last < @days }
  claim every day, liters in @load(store) {
    (liters > @capacity(store)) == result.any(run => run.first <= day <= run.last)
  }

  var found = List<Overflow>()
  for day, liters in @load(store) {
    excess = liters - @capacity(store)
    if excess <= 0 { continue }
    if found.last() is some(run) and run.last == day - 1 {
      found[found.size - 1] = Overflow { ..run, last: day, liters: max(run.liters, excess) }
    } else {
      found.push(Overflow { store, first: day, last: day, liters: excess })
    }
  }

  found
}

// The formula for space agrees with what a forecast has on its shelves.
pub proof fn liters_by_formula(tracks: [Track], needed: [Units], store: Store, day: Int) {
  require follows_formula(tracks, needed) and 0 <= day < needed.size
  claim liters_in(tracks, store, day) == formula.liters_on(batches_of(tracks), needed, store, day)

  if tracks.last() is some(last) {
    ahead = tracks[..tracks.size - 1]
    liters_by_formula(ahead, needed, store, day)
    prove batches_of(tracks)[..ahead.size] == batches_of(ahead)
    prove last.held[day] == formula.held_on(batches_of(ahead), last.batch, needed, day)
  }
}
