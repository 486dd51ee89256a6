// The ministry's stock, orders and monthly use, all of which are made up. Their dates count from
// the present month, so that the page never goes stale.
import time { Date, YearMonth }
import ./batch { Batch, Cartons, Packing, Units }
import ./calendar { Calendar, Month, spread }
import ./catalog { Store, Supply }
import ./forecast { Forecast }
import ./margins { Margin, Margins }
import ./stockpile { Stockpile }

pub const name = "Maravel Ministry of Health"

table capacity_in_liters(store: Store) -> Int {
  :main => 28_000
  :cool => 14_000
  :cold => 1_500
}

// How the ministry's own cartons are packed, which is also where a donor's form starts.
pub table usual_packing(supply: Supply) -> Packing {
  :gloves      => Packing { pack_size: 1_000, liters: 24, store: :main }
  :respirators => Packing { pack_size: 240, liters: 60, store: :main }
  :dressings   => Packing { pack_size: 400, liters: 30, store: :main }
  :saline      => Packing { pack_size: 20, liters: 16, store: :cool }
  :rapid_tests => Packing { pack_size: 500, liters: 40, store: :cool }
  :pcr_tests   => Packing { pack_size: 100, liters: 8, store: :cold }
}

// Each month's use as a percentage of the average, from January to December.
pub table Season | label: Str           | percents: [Int; 12] {
  steady         | "Steady all year"    | [100, 100, 100, 100, 100, 100, 100, 100, 100, 100, 100, 100]
  winter         | "Peaks in winter"    | [140, 130, 110, 90, 80, 70, 70, 70, 90, 100, 120, 130]
  rains          | "Peaks in the rains" | [80, 80, 80, 90, 100, 120, 130, 130, 120, 100, 90, 80]
}

pub data Use { average: Units, season: Season }

pub table use_of(supply: Supply) -> Use {
  :gloves      => Use { average: 60_000, season: :steady }
  :respirators => Use { average: 4_800, season: :winter }
  :dressings   => Use { average: 16_000, season: :steady }
  :saline      => Use { average: 1_200, season: :rains }
  :rapid_tests => Use { average: 8_000, season: :rains }
  :pcr_tests   => Use { average: 3_000, season: :winter }
}

// A batch arrives on the first day of one month, and expires on the last day of another. The
// present month is 0, so a batch that arrives later than that is on order.
data Holding { supply: Supply, cartons: Cartons, arrives: Int = 0, expires: Int }

const holdings = [
  Holding { supply: :gloves, cartons: 260, expires: 6 },
  Holding { supply: :gloves, cartons: 240, expires: 14 },
  Holding { supply: :respirators, cartons: 90, expires: 9 },
  Holding { supply: :respirators, cartons: 120, arrives: 14, expires: 23 },
  Holding { supply: :dressings, cartons: 110, expires: 11 },
  Holding { supply: :dressings, cartons: 360, arrives: 9, expires: 21 },
  Holding { supply: :saline, cartons: 300, expires: 10 },
  Holding { supply: :saline, cartons: 300, arrives: 8, expires: 20 },
  Holding { supply: :rapid_tests, cartons: 60, expires: 4 },
  Holding { supply: :rapid_tests, cartons: 100, expires: 8 },
  Holding { supply: :rapid_tests, cartons: 120, arrives: 9, expires: 19 },
  Holding { supply: :pcr_tests, cartons: 100, expires: 7 },
]

pub fn monthly_use(supply: Supply, month: YearMonth) -> Units {
  use = use_of(supply)
  use.average * use.season.percents[month.month - 1] / 100
}

// The stockpile as it would go on with no donation, if each supply's use were less by its margin.
pub fn stockpile(calendar: Calendar, margins: Margins = Margins {}) -> Stockpile {
  // Margins change nothing but use, and never raise that on any day.
  claim result.capacities == Store.all.map(capacity_in_liters)
  claim every supply: Supply {
    result.forecast(supply).gifts.is_empty()
      and result.forecast(supply).stock == stock(supply, calendar)
      and result.forecast(supply).needed == daily_use(supply, calendar.months(), margins.of(supply))
      and is_on_its_side(
        result.forecast(supply).needed,
        quietest_days(supply, calendar.months()),
        margins.of(supply),
      )
  }

  forecasts = Supply.all.map(
    supply => Forecast.play(
      stock(supply, calendar),
      [],
      daily_use(supply, calendar.months(), margins.of(supply)),
    )
  )
  Stockpile(calendar.days(), forecasts, Store.all.map(capacity_in_liters))
}

// The next day, the figures start over from a new month.
pub fn last_date_of_figures(calendar: Calendar) -> Date { calendar.today.year_month().last_day() }

// An offer that's agreed by that date rests on the very figures that it was weighed against.
pub proof fn figures_stand(weighed: Calendar, agreed: Calendar, margins: Margins) {
  require weighed.today <= agreed.today <= last_date_of_figures(weighed)
  claim every date: Date { agreed.day(date) == weighed.day(date) }
  claim if stockpile(weighed, margins) returns first {
    if stockpile(agreed, margins) returns later {
      every supply: Supply {
        later.forecast(supply).stock == first.forecast(supply).stock
          and later.forecast(supply).needed == first.forecast(supply).needed
      }
    }
  }

  prove if weighed.months() returns months {
    if agreed.months() returns later { identical(later, months) }
  }
}

fn stock(supply: Supply, calendar: Calendar) -> List<Batch> {
  holdings.filter(holding => holding.supply == supply).map(holding => Batch {
    source: :ministry,
    packing: usual_packing(supply),
    cartons: holding.cartons,
    arrives: calendar.month(holding.arrives).first,
    expires: calendar.month(holding.expires).end - 1,
  })
}

fn daily_use(supply: Supply, months: [Month], margin: Margin) -> List<Units> {
  claim is_on_its_side(result, quietest_days(supply, months), margin)

  var needed = List<Units>()
  for done, month in months {
    invariant is_on_its_side(needed, quietest_days(supply, months[..done]), margin)

    needed += use_in(month, supply, margin)
  }

  needed
}

fn use_in(month: Month, supply: Supply, margin: Margin) -> List<Units> {
  // It's the month's use less the margin, rounded down, which is all of it if there's no margin.
  spec usual = monthly_use(supply, month.name)
  claim 0 <= usual * 100 - usual * margin - result.sum() * 100 < 100
  claim is_on_its_side(result, quietest_in(month, supply), margin)

  spread(monthly_use(supply, month.name) * (100 - margin) / 100, month.end - month.first)
}

// For each day, the least that the forecast needs on any day of that month.
spec fn quietest_days(supply: Supply, months: [Month]) -> [Int] {
  months.flat_map(month => quietest_in(month, supply))
}

spec fn quietest_in(month: Month, supply: Supply) -> [Int] {
  days = max(1, month.end - month.first)
  range_list(0, days).map(_ => monthly_use(supply, month.name) / days)
}

// Spreading rounds some days up. But even the least margin takes off more than that adds, so the
// forecast's quietest day comes between the two uses.
spec fn is_on_its_side(needed: [Units], quietest: [Int], margin: Margin) -> Bool {
  needed.size == quietest.size and every day in 0..needed.size {
    if margin == 0 { needed[day] >= quietest[day] } else { needed[day] <= quietest[day] }
  }
}
