// The offer that a first visit shows. Each of its lots has a different story.
import ./batch { Cartons }
import ./calendar { Calendar }
import ./catalog { Supply }
import ./lot { Lot, Timing }
import ./ministry

// The months count from the present one.
table Example | supply: Supply | code: Str | cartons: Cartons | arrives: Int | expires: Int
    | timing: Timing {
  too_early   | :gloves      | "GL-2210" | 600 | 1 | 19 | :can_wait
  not_needed  | :rapid_tests | "RT-0457" | 50  | 1 | 5  | :fixed
  short_dated | :dressings   | "DR-8831" | 300 | 2 | 6  | :fixed
  too_bulky   | :pcr_tests   | "PC-1164" | 300 | 2 | 15 | :can_wait
  just_right  | :respirators | "RS-3092" | 40  | 6 | 13 | :flexible
}

pub fn lots(calendar: Calendar) -> List<Lot> {
  Example.all.map(row => Lot {
    id: Int(row) + 1,
    supply: row.supply,
    code: row.code,
    packing: ministry.usual_packing(row.supply),
    cartons: row.cartons,
    arrives: calendar.month(row.arrives).name.first_day().with_day(15),
    expires: calendar.month(row.expires).name.last_day(),
    timing: row.timing,
  })
}

// Whether a lot is one of these, wherever it came from. Its dates aren't compared, since those
// depend on the month in which it was saved.
pub fn has(lot: Lot) -> Bool {
  Example.all.any(
    row => (lot.supply, lot.cartons, lot.timing) == (row.supply, row.cartons, row.timing)
      and lot.code == row.code
      and lot.packing == ministry.usual_packing(row.supply)
  )
}
