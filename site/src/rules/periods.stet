// A period is a run of days in which nothing arrives after the first, or expires before the last.
// Its need can be met all at once, and the stores are fullest on its first morning. So a plan that
// has one day for each period takes just the same deliveries, and is far quicker to try them on.
import ./batch { Batch, Day, Units }
import ./forecast { Forecast }
import ./plan { Plan }
import ./schedule { Pledge, Schedule }
import ./stockpile { Stockpile }

// `starts` has the first day of each period in order, and then the day after the forecast.
pub type Periods { starts: List<Int> }

// A period starts on each of these days, and on each that the plan or its donor has named.
pub fn Periods.new(plan: Plan, days: [Day]) -> Periods {
  end = Int(plan.baseline.days)
  var starts: List<Int> = [0, end] + days.map(day => Int(day))
  for forecast in plan.outcome.forecasts {
    for track in forecast.tracks { starts += [track.batch.arrives, track.batch.expires + 1] }
  }

  for schedule in plan.schedules {
    pledge = schedule.pledge
    starts += [pledge.earliest, pledge.proposed, pledge.expires + 1]
  }

  Periods { starts: Set.of(starts).keys().filter(day => 0 <= day <= end).sorted() }
}

// The period that a day is in, which is its day in a condensed plan. Days outside the forecast stay
// apart, since they still decide which batch is used first.
pub fn Periods.number(self, day: Day) -> Day {
  count = @starts.size - 1
  if day < 0 { return day }
  if day >= @starts[count] { return count + day - @starts[count] }
  @starts.partition_point(start => start <= day) - 1
}

// The same plan, with one day for each period.
pub fn Periods.condense(self, plan: Plan) -> Plan {
  forecasts = plan.baseline.forecasts.map(forecast => @condense_forecast(forecast))
  baseline = Stockpile(@starts.size - 1, forecasts, plan.baseline.capacities)
  pledges = plan.schedules.map(schedule => @condense_pledge(schedule.pledge))
  var condensed = Plan.empty(baseline, pledges) else panic("the same stock fitted day by day")
  for at, schedule in plan.schedules {
    var same = Schedule.empty(pledges[at])
    for delivery in schedule.deliveries {
      same = same.plus(@number(delivery.day), delivery.cartons)
    }

    condensed.adopt(at, same) catch _ { panic("the same deliveries were taken day by day") }
  }

  condensed
}

fn Periods.condense_forecast(self, forecast: Forecast) -> Forecast {
  stock = forecast.stock.map(batch => Batch {
    ..batch,
    arrives: @number(batch.arrives),
    expires: @number(batch.expires),
  })

  needed = List.filled_by(
    @starts.size - 1,
    at => Units(forecast.needed[@starts[at]..@starts[at + 1]].sum(units => Int(units))),
  )

  Forecast.play(stock, [], needed)
}

fn Periods.condense_pledge(self, pledge: Pledge) -> Pledge {
  Pledge {
    ..pledge,
    expires: @number(pledge.expires),
    proposed: @number(pledge.proposed),
    earliest: @number(pledge.earliest),
    latest: @number(pledge.latest),
  }
}
