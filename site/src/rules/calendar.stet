// Ties the forecast's numbered days to real dates.
import time { Date, YearMonth }
import ./batch { Day, Units }

pub const months_ahead = 24

// The forecast starts on the first of this month, when the ministry counts its stock.
pub data Calendar { today: Date }

// One month of the forecast. Its days are `first` up to, but not including, `end`.
pub data Month { name: YearMonth, first: Day, end: Day }

pub fn Calendar.day(self, date: Date) -> Day {
  Int(date.day_number()) - @today.with_day(1).day_number()
}

pub fn Calendar.date(self, day: Day) -> Date {
  @today.with_day(1).plus_days(day) else panic("the forecast's days are all in the calendar")
}

// The month that comes this many months after the present one.
pub fn Calendar.month(self, offset: Int) -> Month {
  name = @today.year_month().plus_months(offset) else panic("it isn't the year 9999")
  Month { name, first: @day(name.first_day()), end: @day(name.last_day()) + 1 }
}

pub fn Calendar.months(self) -> List<Month> {
  List.filled_by(months_ahead, offset => @month(offset))
}

pub fn Calendar.days(self) -> Size { @month(months_ahead).first }

pub fn Calendar.last_date(self) -> Date { @date(@days() - 1) }

// Shares a month's use among its days, as evenly as whole units allow.
pub fn spread(total: Units, days: Size) -> List<Units> {
  require 1 <= days <= 31
  claim result.size == days and result.sum() == total
  claim every share in result { total / days <= share <= total / days + 1 }

  var shares = List<Units>()
  for day in 0..days {
    invariant shares.sum() == total * day / days

    shares.push(total * (day + 1) / days - total * day / days)
  }

  shares
}
