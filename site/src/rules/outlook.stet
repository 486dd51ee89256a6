// The ministry's two futures with no donation: at its own forecast, and at the slower use that the
// donor allows for.
import time { Date }
import ./calendar { Calendar }
import ./catalog { Store, Supply }
import ./daily_use { daily_use, is_bounded_by_quietest, quietest_days }
import ./forecast { Forecast }
import ./margins { Margins }
import ./ministry
import ./stockpile { Stockpile }

pub type Outlook { pub readonly forecast: Stockpile, pub readonly slower: Stockpile }
  // So a plan that's safe at the slower use is safe at the forecast too.
  claim @forecast.is_no_slower_than(@slower)

pub fn Outlook.new(calendar: Calendar, margins: Margins = Margins {}) -> Outlook {
  claim result.forecast == baseline(calendar)
  claim result.slower
    == if margins.slow_any_use() { baseline(calendar, margins) } else { result.forecast }

  forecast = baseline(calendar)
  if not margins.slow_any_use() { return Outlook { forecast, slower: forecast } }
  Outlook { forecast, slower: baseline(calendar, margins) }
}

// The stockpile as it would go on with no donation, if each supply's use were less by its margin.
pub fn baseline(calendar: Calendar, margins: Margins = Margins {}) -> Stockpile {
  // Margins change nothing but use, and never raise that on any day.
  claim result.capacities == Store.all.map(ministry.capacity_in_liters)
  claim every supply: Supply {
    result.forecast(supply).gifts.is_empty()
      and result.forecast(supply).stock == ministry.stock(supply, calendar)
      and result.forecast(supply).needed == daily_use(supply, calendar.months(), margins.of(supply))
      and is_bounded_by_quietest(
        result.forecast(supply).needed,
        quietest_days(supply, calendar.months()),
        margins.of(supply),
      )
  }

  forecasts = Supply.all.map(
    supply => Forecast.play(
      ministry.stock(supply, calendar),
      [],
      daily_use(supply, calendar.months(), margins.of(supply)),
    )
  )
  Stockpile(calendar.days(), forecasts, Store.all.map(ministry.capacity_in_liters))
}

// An offer that's agreed by the figures' last date rests on the very ones that it was weighed
// against.
pub proof fn figures_stand(weighed: Calendar, agreed: Calendar, margins: Margins) {
  require weighed.today <= agreed.today <= ministry.last_date_of_figures(weighed)
  claim every date: Date { agreed.day(date) == weighed.day(date) }
  claim if baseline(weighed, margins) returns first {
    if baseline(agreed, margins) returns later {
      every supply: Supply {
        later.forecast(supply).stock == first.forecast(supply).stock
          and later.forecast(supply).needed == first.forecast(supply).needed
      }
    }
  }

  prove if weighed.months() returns months {
    if agreed.months() returns later { identical(later, months) }
  }
}
