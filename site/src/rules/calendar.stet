// Ties the forecast's numbered days to real dates.
import time { Date, YearMonth, days_between }
import ./batch { Day, Units }

pub const months_ahead = 24

// The days of the week count from 1 for Monday.
const friday = 5

// The forecast starts on the first of this month, when the ministry counts its stock.
pub data Calendar { today: Date }

// One month of the forecast. Its days are `first` up to, but not including, `end`.
pub data Month { name: YearMonth, first: Day, end: Day }

pub fn Calendar.day(self, date: Date) -> Day {
  // Today's number is one less than its day of the month, and each later date's is one more.
  claim result == @today.day - 1 + days_between(@today, date)

  Int(date.day_number()) - @today.with_day(1).day_number()
}

pub fn Calendar.date(self, day: Day) -> Date {
  claim @day(result) == day
  claim @is_weekend(day) == (result.weekday() is 6 | 7)

  @today.with_day(1).plus_days(day) else panic("the forecast's days are all in the calendar")
}

// Whether a day is a Saturday or a Sunday.
pub spec fn Calendar.is_weekend(self, day: Int) -> Bool {
  (@today.weekday() + day - @day(@today)).floor_mod(7) is 6 | 0
}

// This day, or the Monday after if it's a Saturday or a Sunday.
pub fn Calendar.weekday_from(self, day: Day) -> Day {
  claim day <= result <= day + 2 and not @is_weekend(result)
  claim every skipped in day..result { @is_weekend(skipped) }

  // Going by `date` could panic, and precedence.stet's proof needs a rank for every lot.
  weekday = (@today.with_day(1).weekday() - 1 + day).floor_mod(7) + 1
  if weekday <= friday { day } else { day + 8 - weekday }
}

// The month that comes this many months after the present one.
pub fn Calendar.month(self, offset: Int) -> Month {
  claim result.name.year * 12 + result.name.month == @today.year * 12 + @today.month + offset
  claim result.first == @day(result.name.first_day())
  claim result.end - result.first == time.days_in_month(result.name.year, result.name.month)

  name = @today.year_month().plus_months(offset) else panic("it isn't the year 9999")
  Month { name, first: @day(name.first_day()), end: @day(name.last_day()) + 1 }
}

pub fn Calendar.months(self) -> List<Month> {
  List.filled_by(months_ahead, offset => @month(offset))
}

pub fn Calendar.days(self) -> Size {
  // That's two years, with a leap day or without.
  claim result == 730 or result == 731

  @month(months_ahead).first
}

pub fn Calendar.last_date(self) -> Date {
  claim @day(result) == @days() - 1

  @date(@days() - 1)
}

// Comparing two days is the same as comparing their dates, so no two dates share a day.
pub proof fn days_follow_dates(calendar: Calendar, a: Date, b: Date) {
  claim (calendar.day(a) < calendar.day(b)) == (a < b)
  claim (calendar.day(a) == calendar.day(b)) == (a == b)
}

// Shares a month's use among its days, as evenly as whole units allow.
pub fn spread(total: Units, days: Size) -> List<Units> {
  require 1 <= days <= 31
  claim result.size == days and result.sum() == total
  claim every share in result { total / days <= share <= total / days + 1 }

  var shares = List<Units>()
  for day in 0..days {
    invariant shares.sum() == total * day / days

    shares.push(total * (day + 1) / days - total * day / days)
  }

  shares
}
