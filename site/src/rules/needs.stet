// What the ministry has and lacks, as a donor would want to read it before making an offer.
import fields { Fields }
import time { Date }
import ./calendar { Calendar }
import ./catalog { Supply }
import ./ministry
import ./stockpile { Stockpile }

// `runs_short` is the first day on which a need goes unmet, and `shortage` is all that does.
pub data Need { supply: Supply, monthly_use: Int, runs_short: Date?, shortage: Int }
pub Need is Fields

// A batch that arrives after the count at the start of the forecast is on order.
pub data StockLine {
  supply: Supply,
  cartons: Int,
  units: Int,
  due: Date?,
  expires: Date,
  wasted: Int,
}

pub StockLine is Fields

pub fn needs(baseline: Stockpile, calendar: Calendar) -> List<Need> {
  Supply.all.map(supply => {
    forecast = baseline.forecast(supply)
    Need {
      supply,
      monthly_use: ministry.use_of(supply).average,
      runs_short: forecast.unmet.find_where(units => units > 0).map(day => calendar.date(day)),
      shortage: forecast.shortage(),
    }
  })
}

pub fn stock_lines(baseline: Stockpile, calendar: Calendar) -> List<StockLine> {
  Supply.all.flat_map(supply => baseline.forecast(supply).tracks.map(track => StockLine {
    supply,
    cartons: track.batch.cartons,
    units: track.batch.units(),
    due: if track.batch.arrives > 0 { calendar.date(track.batch.arrives) } else { none },
    expires: calendar.date(track.batch.expires),
    wasted: track.unused,
  }))
}
