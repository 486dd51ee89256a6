// A lot as the donor describes it, with real dates.
import time { Date }
import ./batch { Cartons, Day, Packing }
import ./calendar { Calendar }
import ./catalog { Supply }
import ./schedule { Pledge }

// A delivery that's brought forward, or whose date has passed, leaves the donor this long to ship
// it.
pub const notice_days = 14

pub table Timing | label: Str {
  fixed          | "Only on that date"
  can_wait       | "That date or later"
  flexible       | "Sooner or later"
}

// `code` is the lot number on the cartons, and may be empty.
pub data Lot {
  key id: Int,
  supply: Supply,
  code: Text,
  packing: Packing,
  cartons: Cartons,
  arrives: Date,
  expires: Date,
  timing: Timing,
} where cartons > 0 and arrives <= expires

pub fn Lot.title(self) -> Text {
  if @code.is_empty() { @supply.label } else { "{@supply.label} {@code}" }
}

// Whether the donor could deliver on this date. It's never in the past, nor moved in a way that
// they ruled out. It's at least 14 days from today if it's brought forward, or if theirs has
// passed.
pub spec fn Lot.can_come_on(self, date: Date, today: Date) -> Bool {
  has_notice = time.days_between(today, date) >= 14
  date >= today and (@arrives >= today or has_notice) and match @timing {
    :fixed => date == @arrives
    :can_wait => date >= @arrives
    :flexible => date >= @arrives or has_notice
  }
}

// That's 14 days from today, or the Monday after if today is a Saturday or a Sunday.
spec fn day_after_notice(calendar: Calendar) -> Int {
  calendar.day(calendar.today) + match calendar.today.weekday() {
    6 => 16
    7 => 15
    else => 14
  }
}

// The day that a lot is weighed for, which is its own unless that has passed and it can move.
pub spec fn Lot.day_weighed_for(self, calendar: Calendar) -> Int {
  (today, arrival) = (calendar.day(calendar.today), calendar.day(@arrives))
  if arrival < today and @timing != :fixed { day_after_notice(calendar) } else { arrival }
}

// The donor's carrier only delivers on a weekend if that's the very date that they typed.
pub spec fn Lot.suits_carrier(self, day: Int, calendar: Calendar) -> Bool {
  day == calendar.day(@arrives) or not calendar.is_weekend(day)
}

// Whether a pledge is this lot, with days for its dates and no more leeway than the donor gave.
pub spec fn Lot.is_pledged_as(self, pledge: Pledge, calendar: Calendar) -> Bool {
  (today, arrival) = (calendar.day(calendar.today), @day_weighed_for(calendar))
  (pledge.lot, pledge.supply, pledge.packing, pledge.cartons) == (@id, @supply, @packing, @cartons)
    and (pledge.proposed, pledge.expires) == (arrival, calendar.day(@expires))
    and pledge.earliest >= max(today, min(arrival, today + 14))
    and (@timing == :flexible or pledge.earliest == arrival)
    and (@timing != :fixed or pledge.latest == arrival)
    and @suits_carrier(pledge.proposed, calendar)
    and @suits_carrier(pledge.earliest, calendar)
}

// The first weekday that leaves the donor their notice.
fn soonest_day(calendar: Calendar) -> Day {
  calendar.weekday_from(calendar.day(calendar.today) + notice_days)
}

// A lot whose date has passed counts as proposed for the soonest day, if it can move.
pub fn Lot.proposed_day(self, calendar: Calendar) -> Day {
  (now, typed) = (calendar.day(calendar.today), calendar.day(@arrives))
  if typed >= now or @timing == :fixed { typed } else { soonest_day(calendar) }
}

// Returns none if the lot can only come in the past, after it expires or after the forecast.
pub fn Lot.pledge(self, calendar: Calendar) -> Pledge? {
  spec today = calendar.day(calendar.today)
  spec arrival = @day_weighed_for(calendar)
  claim (result is not none)
    == (today <= arrival < calendar.days() and arrival <= calendar.day(@expires))
  claim if result is some(pledge) { @is_pledged_as(pledge, calendar) }

  // The search gets all the leeway that the donor gave, from the first weekday that they could
  // make.
  claim if result is some(pledge) {
    (@timing != :flexible or pledge.earliest <= day_after_notice(calendar))
      and (@timing == :fixed or pledge.latest == calendar.days() - 1)
  }

  (now, last) = (calendar.day(calendar.today), calendar.days() - 1)
  proposed = @proposed_day(calendar)
  expires = calendar.day(@expires)
  if proposed < now or proposed > min(last, expires) { return none }

  Pledge {
    lot: @id,
    supply: @supply,
    packing: @packing,
    cartons: @cartons,
    expires,
    proposed,
    earliest: if @timing == :flexible { min(proposed, soonest_day(calendar)) } else { proposed },
    latest: if @timing == :fixed { proposed } else { last },
  }
}
