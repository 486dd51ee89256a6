// A bar for each month that a lot could arrive in. Picking one sets the lot's arrival date.
import locale
import time { Date }
import ./offer
import ./plot
import ./rules/arrivals as options { Arrival }
import ./rules/lot { Lot }
import ./words

pub view ArrivalChart(lot: Lot, on.pick: Date) {
  live arrivals = options.by_month(lot, offer.outlook.slower, offer.calendar)

  <fieldset>
    <legend class="eyebrow">"When would it help most?"</legend>
    <div class="bars">
      for arrival in @arrivals {
        <input
          type="radio"
          name="arrival"
          aria-label={describe(arrival)}
          data-tip={describe(arrival)}
          style.--height="{plot.percent(arrival.cartons, lot.cartons)}%"
          class.typed-month={arrival.month == lot.arrives.year_month()}
          checked={arrival.date == lot.arrives}
          disabled={not can_be_picked(arrival, lot)}
          on.change={if arrival.date is some(date) { on.pick(date) }}
        />
      }
    </div>
    <div class="ends" aria-hidden="true">
      <span>{locale.date(offer.calendar.today, :month_and_year)}</span>
      <span>{locale.date(offer.calendar.last_date(), :month_and_year)}</span>
    </div>
    <p class="best">{best(@arrivals)}</p>
  </fieldset>
}

fn can_be_picked(arrival: Arrival, lot: Lot) -> Bool {
  arrival.date is some(date) and date <= lot.expires
}

fn describe(arrival: Arrival) -> Text {
  date = arrival.date
    else return "{locale.date(arrival.month.first_day(), :month_and_year)}: no weekday left"
  "{locale.date(date)}: {words.cartons(arrival.cartons)}"
}

fn best(months: [Arrival]) -> Text {
  most = months.map(it => it.cartons).max() else 0
  if most > 0 and months.first_where(it => it.cartons == most)?.date is some(first) {
    return "None of these beats {locale.date(first)}, with {words.cartons(most)}. That's for this lot on its own, in one delivery."
  }

  // A date between the bars still might.
  "None of the chart's dates would help."
}
