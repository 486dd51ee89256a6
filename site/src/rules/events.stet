// The days in a forecast on which something happens that's worth telling.
import ./batch { Day }
import ./catalog { Store, Supply }
import ./forecast { Forecast }
import ./stockpile { Stockpile }

pub type Happening =
  | gift_arrives(supply: Supply, cartons: Int)
  | order_arrives(supply: Supply, cartons: Int)
  | gift_expires(supply: Supply, units: Int)
  | stock_expires(supply: Supply, units: Int)
  | runs_out(supply: Supply)
  | overflows(store: Store)

pub data Event { day: Day, what: Happening }

// They're in order of their days.
pub fn events_in(stockpile: Stockpile) -> List<Event> {
  var events = Supply.all.flat_map(supply => supply_events(supply, stockpile.forecast(supply)))
  for store in Store.all {
    events += stockpile.overflows(store)
      .map(run => Event { day: run.first, what: :overflows(store) })
  }

  events.sorted_by(event => event.day)
}

fn supply_events(supply: Supply, forecast: Forecast) -> List<Event> {
  var events = List<Event>()
  for track in forecast.tracks {
    batch = track.batch
    if batch.is_donated() {
      events.push(Event { day: batch.arrives, what: :gift_arrives(supply, batch.cartons) })
    } else if batch.arrives > 0 {
      events.push(Event { day: batch.arrives, what: :order_arrives(supply, batch.cartons) })
    }

    if track.unused == 0 or not track.expires_in_forecast() { continue }
    what: Happening = if batch.is_donated() {
      :gift_expires(supply, track.unused)
    } else {
      :stock_expires(supply, track.unused)
    }

    events.push(Event { day: batch.expires, what })
  }

  for day in 1..forecast.days() {
    if forecast.unmet[day] > 0 and forecast.unmet[day - 1] == 0 {
      events.push(Event { day, what: :runs_out(supply) })
    }
  }

  events
}
