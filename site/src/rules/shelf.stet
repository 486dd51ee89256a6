// Figures about one supply, for the page to draw.
import fields { Fields }
import time { Date }
import ./batch { Units }
import ./calendar { Month }
import ./forecast { Forecast }
import ./track { Track }

// Whose a unit on the shelf is, and what will become of it.
pub table Destiny | label: Str {
  own             | "Ministry's, used"
  gift            | "Yours, used"
  own_waste       | "Ministry's, expires anyway"
  displaced       | "Ministry's, pushed into waste"
  expired         | "Yours, expires"
  left_over       | "Yours, left after two years"
}

// All the units that have one destiny. `on_shelf` has how many of them are there on each day.
pub data Portion { destiny: Destiny, units: Int, on_shelf: List<Int> }

// `baseline` is the same supply with no donation, which tells what would have expired anyway.
pub fn portion(destiny: Destiny, baseline: Forecast, forecast: Forecast) -> Portion {
  var units = 0, on_shelf = List.filled(forecast.days(), 0)
  for track in forecast.tracks {
    is_used = destiny == if track.batch.is_donated() { Destiny.gift } else { Destiny.own }
    unused = unused_as(destiny, track, baseline)
    units += if is_used { track.batch.units() - track.unused } else { unused }
    for day, held in track.held {
      if held > 0 {
        on_shelf[day] += if is_used { held - track.unused } else { unused }
      }
    }
  }

  Portion { destiny, units, on_shelf }
}

fn unused_as(destiny: Destiny, track: Track, baseline: Forecast) -> Int {
  if track.batch.is_donated() {
    fate = if track.expires_in_forecast() { Destiny.expired } else { Destiny.left_over }
    return if destiny == fate { track.unused } else { 0 }
  }

  alone =
    baseline.tracks.first_where(it => it.batch == track.batch) else panic("the stock is the same")
  match destiny {
    :own_waste => alone.unused
    :displaced => track.unused - alone.unused
    else => 0
  }
}

// One month of one supply. What was needed is the sum of the next three.
pub data MonthFigures {
  month: Date,
  needed: Int,
  own_used: Int,
  gift_used: Int,
  unmet: Int,
  own_expired: Int,
  gift_expired: Int,
}

pub MonthFigures is Fields

pub fn figures_for(month: Month, forecast: Forecast) -> MonthFigures {
  MonthFigures {
    month: month.name.first_day(),
    needed: total_in(month, forecast.needed),
    own_used: used_in(month, forecast, is_donated: false),
    gift_used: used_in(month, forecast, is_donated: true),
    unmet: total_in(month, forecast.unmet),
    own_expired: expired_in(month, forecast, is_donated: false),
    gift_expired: expired_in(month, forecast, is_donated: true),
  }
}

fn total_in(month: Month, daily: [Units]) -> Int {
  daily[month.first..month.end].sum(units => Int(units))
}

fn used_in(month: Month, forecast: Forecast, is_donated: Bool) -> Int {
  forecast.tracks.sum(track => if track.batch.is_donated() == is_donated {
    total_in(month, track.used)
  } else {
    0
  })
}

fn expired_in(month: Month, forecast: Forecast, is_donated: Bool) -> Int {
  forecast.tracks.sum(track => {
    counts =
      track.batch.is_donated() == is_donated and month.first <= track.batch.expires < month.end
    if counts { Int(track.unused) } else { 0 }
  })
}
