// A bar for each month that a lot could arrive in. Picking one sets the lot's arrival date.
import locale
import time { Date }
import ./offer
import ./plot
import ./rules/arrivals as options { Arrival }
import ./rules/lot { Lot }
import ./words

pub view ArrivalChart(lot: Lot, on.pick: Date) {
  live arrivals = options.by_month(lot, offer.outlook.slower, offer.calendar)

  <fieldset>
    <legend class="eyebrow">"When would it help most?"</legend>
    <div class="bars">
      for arrival in @arrivals {
        <input
          type="radio"
          name="arrival"
          aria-label={describe(arrival)}
          data-tip={describe(arrival)}
          style.--height="{plot.percent(arrival.cartons, lot.cartons)}%"
          class.typed-month={arrival.date.year_month() == lot.arrives.year_month()}
          checked={arrival.date == lot.arrives}
          disabled={arrival.date > lot.expires}
          on.change={on.pick(arrival.date)}
        />
      }
    </div>
    <div class="ends" aria-hidden="true">
      <span>{locale.date(offer.calendar.today, :month_and_year)}</span>
      <span>{locale.date(offer.calendar.last_date(), :month_and_year)}</span>
    </div>
    <p class="best">"{best(@arrivals)} That's for this lot on its own, in one delivery."</p>
  </fieldset>
}

fn describe(arrival: Arrival) -> Text {
  "{locale.date(arrival.date)}: {words.cartons(arrival.cartons)}"
}

fn best(months: [Arrival]) -> Text {
  most = months.map(it => it.cartons).max() else 0
  if most > 0 and months.first_where(it => it.cartons == most) is some(first) {
    return "None of these beats {locale.date(first.date)}, with {words.cartons(most)}."
  }

  "No month would help."
}
