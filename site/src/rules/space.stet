// Figures about shelf space, for the page to draw.
import ./batch { Day }
import ./catalog { Store }
import ./stockpile { Stockpile }

// The liters that a store has to hold. What's over its capacity counts as `excess`, and is taken
// from the donor's share first.
pub data Space { own: Int, donated: Int, excess: Int }

pub fn Space.total(self) -> Int { @own + @donated + @excess }

pub fn space_on(stockpile: Stockpile, store: Store, day: Day) -> Space {
  require 0 <= day < stockpile.days

  var own = 0
  for forecast in stockpile.forecasts {
    for track in forecast.tracks {
      packing = track.batch.packing
      if packing.store == store and not track.batch.is_donated() {
        own += packing.liters_for(track.held[day])
      }
    }
  }

  load = stockpile.load(store)[day]
  inside = min(load, stockpile.capacity(store))
  Space { own: min(own, inside), donated: max(0, inside - own), excess: load - inside }
}

// The day on which the stores are most overfull, each for its size. It's none if they never are.
pub fn worst_day(stockpile: Stockpile) -> Day? {
  var worst: Day? = none, most = 0.0
  for day in 0..stockpile.days {
    excess = Store.all.sum(
      store => max(0.0, F64(stockpile.load(store)[day]) / F64(stockpile.capacity(store)) - 1.0)
    )

    if excess > most { (worst, most) = (Day(day), excess) }
  }

  worst
}
