// The ministry's stock, orders and monthly use, all of which are made up. Their dates count from
// the present month, so that the page never goes stale.
import time { Date, YearMonth }
import ./batch { Batch, Cartons, Packing, Units }
import ./calendar { Calendar }
import ./catalog { Store, Supply }

pub const name = "Maravel Ministry of Health"

pub table capacity_in_liters(store: Store) -> Int {
  :main => 28_000
  :cool => 14_000
  :cold => 1_500
}

// How the ministry's own cartons are packed, which is also where a donor's form starts.
pub table usual_packing(supply: Supply) -> Packing {
  :gloves      => Packing { pack_size: 1_000, liters: 24, store: :main }
  :respirators => Packing { pack_size: 240, liters: 60, store: :main }
  :dressings   => Packing { pack_size: 400, liters: 30, store: :main }
  :saline      => Packing { pack_size: 20, liters: 16, store: :cool }
  :rapid_tests => Packing { pack_size: 500, liters: 40, store: :cool }
  :pcr_tests   => Packing { pack_size: 100, liters: 8, store: :cold }
}

// Each month's use as a percentage of the average, from January to December.
pub table Season | label: Str           | percents: [Int; 12] {
  steady         | "Steady all year"    | [100, 100, 100, 100, 100, 100, 100, 100, 100, 100, 100, 100]
  winter         | "Peaks in winter"    | [140, 130, 110, 90, 80, 70, 70, 70, 90, 100, 120, 130]
  rains          | "Peaks in the rains" | [80, 80, 80, 90, 100, 120, 130, 130, 120, 100, 90, 80]
}

pub data Use { average: Units, season: Season }

pub table use_of(supply: Supply) -> Use {
  :gloves      => Use { average: 60_000, season: :steady }
  :respirators => Use { average: 4_800, season: :winter }
  :dressings   => Use { average: 16_000, season: :steady }
  :saline      => Use { average: 1_200, season: :rains }
  :rapid_tests => Use { average: 8_000, season: :rains }
  :pcr_tests   => Use { average: 3_000, season: :winter }
}

pub fn monthly_use(supply: Supply, month: YearMonth) -> Units {
  use = use_of(supply)
  use.average * use.season.percents[month.month - 1] / 100
}

// A batch arrives on the first day of one month, and expires on the last day of another. The
// present month is 0, so a batch that arrives later than that is on order.
data Holding { supply: Supply, cartons: Cartons, arrives: Int = 0, expires: Int }

const holdings = [
  Holding { supply: :gloves, cartons: 260, expires: 6 },
  Holding { supply: :gloves, cartons: 240, expires: 14 },
  Holding { supply: :respirators, cartons: 90, expires: 9 },
  Holding { supply: :respirators, cartons: 120, arrives: 14, expires: 23 },
  Holding { supply: :dressings, cartons: 110, expires: 11 },
  Holding { supply: :dressings, cartons: 360, arrives: 9, expires: 21 },
  Holding { supply: :saline, cartons: 300, expires: 10 },
  Holding { supply: :saline, cartons: 300, arrives: 8, expires: 20 },
  Holding { supply: :rapid_tests, cartons: 60, expires: 4 },
  Holding { supply: :rapid_tests, cartons: 100, expires: 8 },
  Holding { supply: :rapid_tests, cartons: 120, arrives: 9, expires: 19 },
  Holding { supply: :pcr_tests, cartons: 100, expires: 7 },
]

pub fn stock(supply: Supply, calendar: Calendar) -> List<Batch> {
  holdings.filter(holding => holding.supply == supply).map(holding => Batch {
    source: :ministry,
    packing: usual_packing(supply),
    cartons: holding.cartons,
    arrives: calendar.month(holding.arrives).first,
    expires: calendar.month(holding.expires).end - 1,
  })
}

// The next day, the figures start over from a new month.
pub fn last_date_of_figures(calendar: Calendar) -> Date { calendar.today.year_month().last_day() }
