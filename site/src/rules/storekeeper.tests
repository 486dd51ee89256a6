// A slow, plain model of the stockpile for tests to compare with. It shares no code with the
// forecast: it goes through the days in order, and hands out one unit at a time.
import ./batch { Batch, Units }
import ./catalog { Store, Supply }

// For each batch, in the order given, what was on the shelf each morning and what's left at the
// end.
pub data Ledger { held: List<List<Int>>, left: List<Int>, unmet: List<Int> }

pub fn keep_ledger(batches: [Batch], needed: [Units]) -> Ledger {
  var ledger = Ledger {
    held: batches.map(_ => List<Int>()),
    left: batches.map(batch => Int(batch.cartons) * batch.packing.pack_size),
    unmet: [],
  }

  for day, need in needed {
    for at, batch in batches {
      ledger.held[at].push(if is_on_shelf(batch, day) { ledger.left[at] } else { 0 })
    }

    var unmet = 0
    for _ in 0..need {
      if pick(batches, ledger.left, day) is some(at) { ledger.left[at] -= 1 } else { unmet += 1 }
    }

    ledger.unmet.push(unmet)
  }

  ledger
}

fn is_on_shelf(batch: Batch, day: Int) -> Bool { batch.arrives <= day and day <= batch.expires }

fn pick(batches: [Batch], left: [Int], day: Int) -> Size? {
  var best: Size? = none
  for at, batch in batches {
    if left[at] == 0 or not is_on_shelf(batch, day) { continue }
    if best is some(other) and not goes_before(batch, batches[other]) { continue }
    best = at
  }

  best
}

fn goes_before(a: Batch, b: Batch) -> Bool {
  if a.expires != b.expires { return a.expires < b.expires }
  if (a.source is :ministry) != (b.source is :ministry) { return a.source is :ministry }
  a.arrives < b.arrives
}

pub data Item { supply: Supply, batch: Batch }

// The verdict on a plan: its gifts add nothing to what's left unused, and overfill no store. Every
// supply has the same need, and every store the same capacity.
pub fn accepts(stock: [Item], gifts: [Item], needed: [Units], capacity: Int) -> Bool {
  after = tally(stock + gifts, needed)
  after.peak_liters <= capacity and after.unused == tally(stock, needed).unused
}

// `peak_liters` is the most that any one store ever holds.
pub data Tally { unused: Int, peak_liters: Int }

pub fn tally(items: [Item], needed: [Units]) -> Tally {
  var unused = 0, liters = Map<(Store, Int), Int>()
  for supply in Set.of(items.map(item => item.supply)) {
    batches = batches_of(items, supply)
    ledger = keep_ledger(batches, needed)
    unused += ledger.left.sum()
    for at, batch in batches {
      packing = batch.packing
      for day, units in ledger.held[at] {
        liters.get_or_insert((packing.store, day), 0) += units.ceil_div(packing.pack_size)
          * packing.liters
      }
    }
  }

  Tally { unused, peak_liters: liters.values().max() else 0 }
}

// They're in the order of their lots, so that in a tie an extra carton is used with its delivery.
pub fn batches_of(items: [Item], supply: Supply) -> List<Batch> {
  items
    .filter(item => item.supply == supply)
    .map(item => item.batch)
    .sorted_by(batch => if batch.source is :lot(lot) { lot } else { -1 })
}
