// The donor's offer, and all that's worked out from it.
import locale
import time { Date }
import ./rules/assessment as assessing
import ./rules/calendar as dates
import ./rules/example
import ./rules/ministry

var today = local_today()

pub live calendar = dates.Calendar { today: @today }
pub live baseline = ministry.stockpile(@calendar)
pub live lots = example.lots(@calendar)
pub live assessment = assessing.assess(@calendar, @baseline, @lots, 2)

fn local_today() -> Date {
  locale.local_date(Clock.now()) else panic("the clock is within the calendar")
}
