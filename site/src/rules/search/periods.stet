// A period is a run of days in which nothing arrives after the first, or expires before the last.
// Its need can be met all at once, and the stores are fullest on its first morning. So a plan that
// has one day for each period takes just the same deliveries, and is far quicker to try them on.
must only panic explicitly

import ../batch { Batch, Day, Units }
import ../catalog { Store, Supply }
import ../forecast { Forecast }
import ../formula
import ../gain { Loss }
import ../plan { Plan, keeps_rules, liters_with, queue_of, would_waste_nothing }
import ../queue
import ../schedule { Delivery, Pledge, Schedule, cartons_in }
import ../stockpile { Stockpile }

part periods_proofs

// `starts` has the first day of each period in order, and then the day after the forecast.
pub type Periods { starts: List<Int> }
  claim @starts.size >= 1 and @starts[0] == 0
  claim every later in 0..@starts.size {
    every sooner in 0..later { @starts[sooner] < @starts[later] }
  }

// A condensed plan accepts a schedule exactly when the daily plan accepts the one that it stands
// for.
pub proof fn Periods.same_verdict(
  self,
  short: Plan,
  daily: Plan,
  at: Int,
  short_proposal: Schedule,
  proposal: Schedule,
) {
  require @plan_stands_for(short, daily) and @schedule_stands_for(short_proposal, proposal)
  require 0 <= at < daily.schedules.size
  require proposal.pledge == daily.schedules[at].pledge
  claim short.accepts(at, short_proposal) == daily.accepts(at, proposal)
  claim short_proposal.pledge == short.schedules[at].pledge

  @days_are_in_order()
  @same_rules(
    short.baseline,
    daily.baseline,
    short.schedules.with_item_at(at, short_proposal),
    daily.schedules.with_item_at(at, proposal),
  )
}

// A period starts on each of these days, and on each that the plan or its donor has named.
pub fn Periods.new(plan: Plan, days: [Day]) -> Periods {
  claim result.suit(plan)
  claim every day in days { result.start_on(day) }

  end = plan.baseline.days
  Periods.starting_on(
    [0, end] + days.map(day => Int(day)) + stock_days(plan.baseline) + lot_days(plan.schedules),
    end,
  )
}

// The days on which some of the ministry's stock comes, or has just gone.
fn stock_days(baseline: Stockpile) -> List<Int> {
  claim every forecast in baseline.forecasts {
    every batch in forecast.stock { result.has(batch.arrives) and result.has(batch.expires + 1) }
  }

  var days = List<Int>()
  for forecast in baseline.forecasts {
    for batch in forecast.stock { days += [batch.arrives, batch.expires + 1] }
  }

  days
}

fn lot_days(schedules: [Schedule]) -> List<Int> {
  claim every schedule in schedules {
    result.has(schedule.pledge.earliest)
      and result.has(schedule.pledge.proposed)
      and result.has(schedule.pledge.expires + 1)
      and every delivery in schedule.deliveries { result.has(delivery.day) }
  }

  var days = List<Int>()
  for schedule in schedules {
    pledge = schedule.pledge
    days += [pledge.earliest, pledge.proposed, pledge.expires + 1]
    for delivery in schedule.deliveries { days.push(delivery.day) }
  }

  days
}

fn Periods.starting_on(days: [Int], end: Size) -> Periods {
  proved require days.has(0) and days.has(end)
  claim result.end() == end
  claim every day in days { result.start_on(day) }

  Periods { starts: Set.of(days).keys().filter(day => 0 <= day <= end).sorted() }
}

// The period that a day is in, which is its day in a condensed plan. Days outside the forecast stay
// apart, since they still decide which batch is used first.
pub fn Periods.number(self, day: Day) -> Day {
  claim @first_day(result) <= day < @first_day(result + 1)
  claim if @start_on(day) { @first_day(result) == day }
  claim if @start_on(day + 1) { @first_day(result + 1) == day + 1 }

  prove every at, start in @starts { at <= start }
  count = @starts.size - 1
  if day < 0 { return day }
  if day >= @starts[count] { return count + day - @starts[count] }
  @starts.partition_point(start => start <= day) - 1
}

// The day on which a period begins.
fn Periods.day(self, period: Day) -> Day {
  proved require period >= 0 and @first_day(period) <= 4_000_000
  claim result == @first_day(period)

  inside = min(period, @starts.size - 1)
  @starts[inside] + (period - inside)
}

// The same plan, with one day for each period.
pub fn Periods.condense(self, plan: Plan) -> Plan {
  proved require @suit(plan)
  claim @plan_stands_for(result, plan)

  baseline = @condense_stockpile(plan.baseline)
  schedules = plan.schedules.map(schedule => @condense_schedule(schedule))
  proof plan.is_sound()
  proof @same_rules(baseline, plan.baseline, schedules, plan.schedules)
  Plan.of(baseline, schedules)
}

fn Periods.condense_stockpile(self, daily: Stockpile) -> Stockpile {
  proved require daily.days == @end()
  proved require every forecast in daily.forecasts { @suit_stock(forecast.stock) }
  claim @stockpile_stands_for(result, daily)
  claim every forecast in result.forecasts { forecast.gifts.is_empty() }

  var forecasts = List<Forecast>()
  for forecast in daily.forecasts { forecasts.push(@condense_forecast(forecast)) }
  Stockpile(@starts.size - 1, forecasts, daily.capacities)
}

fn Periods.condense_forecast(self, forecast: Forecast) -> Forecast {
  proved require @suit_stock(forecast.stock) and forecast.needed.size == @end()
  claim @forecast_stands_for(result, forecast) and result.gifts.is_empty()

  stock = forecast.stock.map(batch => Batch {
    ..batch,
    arrives: @number(batch.arrives),
    expires: @number(batch.expires),
  })

  needed = List.filled_by(
    @starts.size - 1,
    at => Units.of(forecast.needed[@starts[at]..@starts[at + 1]].sum(units => Int(units)))
      else panic("the ministry needs under a billion units in a period"),
  )

  Forecast.play(stock, [], needed)
}

pub fn Periods.condense_schedule(self, schedule: Schedule) -> Schedule {
  proved require @suit_schedule(schedule)
  claim @schedule_stands_for(result, schedule)

  proof @days_are_in_order()
  var same = Schedule.empty(@condense_pledge(schedule.pledge))
  for at, delivery in schedule.deliveries {
    invariant @pledge_stands_for(same.pledge, schedule.pledge)
    invariant @deliveries_stand_for(same.deliveries, schedule.deliveries[..at])

    same = same.plus(@number(delivery.day), delivery.cartons)
  }

  same
}

// The schedule for this pledge that a condensed one stands for.
pub fn Periods.expand_schedule(self, short: Schedule, pledge: Pledge) -> Schedule {
  proved require @pledge_stands_for(short.pledge, pledge)
  claim result.pledge == pledge and @schedule_stands_for(short, result)
  claim cartons_in(result.deliveries) == cartons_in(short.deliveries)

  proof @days_are_in_order()
  var same = Schedule.empty(pledge)
  for at, delivery in short.deliveries {
    invariant @deliveries_stand_for(short.deliveries[..at], same.deliveries)

    same = same.plus(@day(delivery.day), delivery.cartons)
  }

  same
}

fn Periods.condense_pledge(self, pledge: Pledge) -> Pledge {
  Pledge {
    ..pledge,
    expires: @number(pledge.expires),
    proposed: @number(pledge.proposed),
    earliest: @number(pledge.earliest),
    latest: @number(pledge.latest),
  }
}

pub spec fn Periods.end(self) -> Int { @starts[@starts.size - 1] }

// Each day outside the forecast is a period of its own.
pub spec fn Periods.first_day(self, period: Int) -> Int {
  count = @starts.size - 1
  if period < 0 {
    period
  } else if period > count {
    @end() + period - count
  } else {
    @starts[period]
  }
}

pub spec fn Periods.start_on(self, day: Int) -> Bool { day < 0 or day > @end() or @starts.has(day) }

// Whether nothing in the plan arrives or expires partway through a period.
pub spec fn Periods.suit(self, plan: Plan) -> Bool {
  @end() == plan.baseline.days
    and (every forecast in plan.baseline.forecasts { @suit_stock(forecast.stock) })
    and every schedule in plan.schedules { @suit_schedule(schedule) }
}

spec fn Periods.suit_stock(self, stock: [Batch]) -> Bool {
  every batch in stock { @start_on(batch.arrives) and @start_on(batch.expires + 1) }
}

pub spec fn Periods.suit_schedule(self, schedule: Schedule) -> Bool {
  pledge = schedule.pledge
  @start_on(pledge.earliest)
    and @start_on(pledge.proposed)
    and @start_on(pledge.expires + 1)
    and every delivery in schedule.deliveries { @start_on(delivery.day) }
}

// In each of these, `short` is `daily` with periods in place of days.
pub spec fn Periods.plan_stands_for(self, short: Plan, daily: Plan) -> Bool {
  @stockpile_stands_for(short.baseline, daily.baseline)
    and @schedules_stand_for(short.schedules, daily.schedules)
}

spec fn Periods.stockpile_stands_for(self, short: Stockpile, daily: Stockpile) -> Bool {
  short.capacities == daily.capacities and every supply: Supply {
    @forecast_stands_for(short.forecast(supply), daily.forecast(supply))
  }
}

spec fn Periods.forecast_stands_for(self, short: Forecast, daily: Forecast) -> Bool {
  @batches_stand_for(short.stock, daily.stock) and @need_stands_for(short.needed, daily.needed)
}

spec fn Periods.need_stands_for(self, short: [Units], daily: [Units]) -> Bool {
  short.size == @starts.size - 1
    and daily.size == @end()
    and every at in 0..short.size { short[at] == daily[@starts[at]..@starts[at + 1]].sum() }
}

spec fn Periods.batches_stand_for(self, short: [Batch], daily: [Batch]) -> Bool {
  short.size == daily.size and every at in 0..short.size { @batch_stands_for(short[at], daily[at]) }
}

spec fn Periods.batch_stands_for(self, short: Batch, daily: Batch) -> Bool {
  (short.source, short.packing, short.cartons) == (daily.source, daily.packing, daily.cartons)
    and @first_day(short.arrives) == daily.arrives
    and @first_day(short.expires + 1) == daily.expires + 1
}

pub spec fn Periods.schedules_stand_for(self, short: [Schedule], daily: [Schedule]) -> Bool {
  short.size == daily.size
    and every at in 0..short.size { @schedule_stands_for(short[at], daily[at]) }
}

pub spec fn Periods.schedule_stands_for(self, short: Schedule, daily: Schedule) -> Bool {
  @pledge_stands_for(short.pledge, daily.pledge)
    and @deliveries_stand_for(short.deliveries, daily.deliveries)
}

pub spec fn Periods.pledge_stands_for(self, short: Pledge, daily: Pledge) -> Bool {
  (short.lot, short.supply, short.packing, short.cartons)
      == (daily.lot, daily.supply, daily.packing, daily.cartons)
    and @first_day(short.expires + 1) == daily.expires + 1
    and @first_day(short.proposed) == daily.proposed
    and @first_day(short.earliest) == daily.earliest
    and @first_day(short.latest) <= daily.latest < @first_day(short.latest + 1)
}

spec fn Periods.deliveries_stand_for(self, short: [Delivery], daily: [Delivery]) -> Bool {
  short.size == daily.size and every at in 0..short.size {
    @first_day(short[at].day) == daily[at].day and short[at].cartons == daily[at].cartons
  }
}
