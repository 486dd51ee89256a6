// How much of one lot could be used if it came in each month, for a donor who's choosing a date.
import time { Date, YearMonth }
import ./batch { Cartons }
import ./calendar { Calendar }
import ./lot { Lot }
import ./plan { Plan }
import ./search/filling
import ./stockpile { Stockpile }

// A month that has no weekday left has no date, and no cartons.
pub data Arrival { key month: YearMonth, date: Date?, cartons: Cartons }

// Tries each month's first weekday from today on, with the lot on its own and in one delivery.
pub fn by_month(lot: Lot, baseline: Stockpile, calendar: Calendar) -> List<Arrival> {
  // The chart is for choosing a date, so it frees the lot to come on any day from today, whatever
  // was typed. No lot may arrive after it expires, and one that already has expired gets no bars.
  freed = Lot { ..lot, arrives: min(calendar.today, lot.expires), timing: :can_wait }
  pledge = freed.pledge(calendar) else return []
  plan = Plan.empty(baseline, [pledge]) else panic("the ministry's own stock fits")
  calendar.months().map(month => {
    day = calendar.weekday_from(max(month.first, pledge.earliest))
    if day >= month.end { return Arrival { month: month.name, date: none, cartons: 0 } }
    Arrival {
      month: month.name,
      date: calendar.date(day),
      cartons: filling.most_cartons(plan, 0, plan.schedules[0], day),
    }
  })
}
