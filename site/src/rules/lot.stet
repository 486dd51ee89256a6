// A lot as the donor describes it, with real dates.
import time { Date }
import ./batch { Cartons, Packing }
import ./calendar { Calendar }
import ./catalog { Supply }
import ./schedule { Pledge }

// A delivery that's brought forward still leaves the donor this long to ship it.
pub const notice_days = 14

pub table Timing | label: Str {
  fixed          | "Only on that date"
  can_wait       | "That date or later"
  flexible       | "Sooner or later"
}

// `code` is the lot number on the cartons, and may be empty.
pub data Lot {
  key id: Int,
  supply: Supply,
  code: Text,
  packing: Packing,
  cartons: Cartons,
  arrives: Date,
  expires: Date,
  timing: Timing,
} where cartons > 0 and arrives <= expires

pub fn Lot.title(self) -> Text {
  if @code.is_empty() { @supply.label } else { "{@supply.label} {@code}" }
}

// Returns none if the lot's arrival date has passed, or comes after the forecast.
pub fn Lot.pledge(self, calendar: Calendar) -> Pledge? {
  spec today = calendar.day(calendar.today)
  spec arrival = calendar.day(@arrives)
  claim (result is not none) == (today <= arrival < calendar.days())
  claim if result is some(pledge) {
    (pledge.lot, pledge.supply, pledge.packing, pledge.cartons)
        == (@id, @supply, @packing, @cartons)
      and (pledge.proposed, pledge.expires) == (arrival, calendar.day(@expires))
  }

  // No delivery is asked for in the past, or moved in a way that the donor ruled out.
  claim if result is some(pledge) {
    pledge.earliest >= today
      and (@timing == :flexible or pledge.earliest == arrival)
      and (@timing != :fixed or pledge.latest == arrival)
  }

  // Nor is one brought forward to less than 14 days from today.
  claim if result is some(pledge) { pledge.earliest >= min(arrival, today + 14) }

  // The search gets all the leeway that the donor gave.
  claim if result is some(pledge) {
    (@timing != :flexible or pledge.earliest <= today + 14)
      and (@timing == :fixed or pledge.latest == calendar.days() - 1)
  }

  (now, proposed, last) =
    (calendar.day(calendar.today), calendar.day(@arrives), calendar.days() - 1)
  if proposed < now or proposed > last { return none }

  Pledge {
    lot: @id,
    supply: @supply,
    packing: @packing,
    cartons: @cartons,
    expires: calendar.day(@expires),
    proposed,
    earliest: if @timing == :flexible { min(proposed, now + notice_days) } else { proposed },
    latest: if @timing == :fixed { proposed } else { last },
  }
}
