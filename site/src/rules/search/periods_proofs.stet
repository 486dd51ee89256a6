// Why a condensed plan keeps the rules exactly when the daily one does.
part of periods

pub proof fn Periods.days_are_in_order(self) {
  claim every a: Int {
    every b: Int { (a < b) == (@first_day(a) < @first_day(b)) }
  }
}

pub proof fn Periods.same_rules(
  self,
  short: Stockpile,
  daily: Stockpile,
  short_schedules: [Schedule],
  schedules: [Schedule],
) {
  require @stockpile_stands_for(short, daily) and @schedules_stand_for(short_schedules, schedules)
  claim keeps_rules(short, short_schedules) == keeps_rules(daily, schedules)

  unfold keeps_rules(short, short_schedules)
  prove short.days == short.forecast(:gloves).needed.size
    and daily.days == daily.forecast(:gloves).needed.size
  prove every supply: Supply {
    would_waste_nothing(short, short_schedules, supply)
      == would_waste_nothing(daily, schedules, supply)
  } by {
    (short_need, need) = (short.forecast(supply).needed, daily.forecast(supply).needed)
    @same_queue(short, daily, short_schedules, schedules, supply)

    // The ministry's waste with no gifts has to match too.
    @same_queue(short, daily, [], [], supply)
    @same_losses(
      queue_of(short, short_schedules, supply),
      queue_of(daily, schedules, supply),
      short_need,
      need,
    )
    @same_losses(queue_of(short, [], supply), queue_of(daily, [], supply), short_need, need)
  }

  // Each morning of the condensed plan is a morning of the daily one.
  prove every store: Store {
    every period in 0..short.days {
      0 <= @first_day(period) < daily.days
        and liters_with(short, short_schedules, store, period)
          == liters_with(daily, schedules, store, @first_day(period))
    }
  } by {
    @same_load(short, daily, short_schedules, schedules, store, period, @first_day(period))
  }

  // No other morning is fuller than its period's first.
  if keeps_rules(short, short_schedules) {
    prove every store: Store {
      every day in 0..daily.days {
        liters_with(daily, schedules, store, day) <= daily.capacity(store)
      }
    } by {
      period = @period_of(day, short.days)
      @same_load(short, daily, short_schedules, schedules, store, period, day)
    }
  }
}

// The period that a day is in, of the first `count`.
spec fn Periods.period_of(self, day: Int, count: Int) -> Int {
  require count >= 0
  claim if 0 <= day < @first_day(count) {
    0 <= result < count and @first_day(result) <= day < @first_day(result + 1)
  }

  decreases count

  if count == 0 or @first_day(count - 1) <= day { count - 1 } else { @period_of(day, count - 1) }
}

// A store holds as much on a period's first morning as in the condensed plan, and no more later on.
proof fn Periods.same_load(
  self,
  short: Stockpile,
  daily: Stockpile,
  short_schedules: [Schedule],
  schedules: [Schedule],
  store: Store,
  period: Int,
  day: Int,
) {
  require @stockpile_stands_for(short, daily) and @schedules_stand_for(short_schedules, schedules)
  require 0 <= period < @starts.size - 1 and @first_day(period) <= day < @first_day(period + 1)

  spec condensed = liters_with(short, short_schedules, store, period)
  claim liters_with(daily, schedules, store, day) <= condensed
  claim if day == @first_day(period) { liters_with(daily, schedules, store, day) == condensed }

  prove every supply: Supply {
    @has_same_liters(
      queue_of(short, short_schedules, supply),
      queue_of(daily, schedules, supply),
      short.forecast(supply).needed,
      daily.forecast(supply).needed,
      store,
      period,
      day,
    )
  } by {
    @same_queue(short, daily, short_schedules, schedules, supply)
    @same_liters(
      queue_of(short, short_schedules, supply),
      queue_of(daily, schedules, supply),
      short.forecast(supply).needed,
      daily.forecast(supply).needed,
      store,
      period,
      day,
    )
  }
}

spec fn Periods.has_same_liters(
  self,
  short: [Batch],
  daily: [Batch],
  short_need: [Units],
  need: [Units],
  store: Store,
  period: Int,
  day: Int,
) -> Bool {
  (condensed, liters) = (
    formula.liters_on(short, short_need, store, period),
    formula.liters_on(daily, need, store, day),
  )
  liters <= condensed and (day != @first_day(period) or liters == condensed)
}

proof fn Periods.same_liters(
  self,
  short: [Batch],
  daily: [Batch],
  short_need: [Units],
  need: [Units],
  store: Store,
  period: Int,
  day: Int,
) {
  require @batches_stand_for(short, daily) and @need_stands_for(short_need, need)
  require 0 <= period < @starts.size - 1 and @first_day(period) <= day < @first_day(period + 1)
  claim @has_same_liters(short, daily, short_need, need, store, period, day)
  decreases daily.size

  if daily.size > 0 {
    last = daily.size - 1
    @same_liters(short[..last], daily[..last], short_need, need, store, period, day)
    @same_use(short[..last], daily[..last], short[last], daily[last], short_need, need, period)
    formula.use_only_grows(daily[..last], daily[last], need, @first_day(period), day)
    (condensed, held) = (
      formula.held_on(short[..last], short[last], short_need, period),
      formula.held_on(daily[..last], daily[last], need, day),
    )
    formula.fewer_take_less(daily[last].packing, held, condensed)
  }
}

proof fn Periods.same_losses(
  self,
  short: [Batch],
  daily: [Batch],
  short_need: [Units],
  need: [Units],
) {
  require @batches_stand_for(short, daily) and @need_stands_for(short_need, need)
  claim every loss: Loss {
    gain.lost_from(short, short_need, loss) == gain.lost_from(daily, need, loss)
  }

  decreases daily.size

  if daily.size > 0 {
    last = daily.size - 1
    @same_losses(short[..last], daily[..last], short_need, need)
    @same_use(
      short[..last],
      daily[..last],
      short[last],
      daily[last],
      short_need,
      need,
      short_need.size,
    )
  }
}

proof fn Periods.same_use(
  self,
  short: [Batch],
  daily: [Batch],
  short_batch: Batch,
  batch: Batch,
  short_need: [Units],
  need: [Units],
  period: Int,
) {
  require @batches_stand_for(short, daily) and @need_stands_for(short_need, need)
  require @batch_stands_for(short_batch, batch)
  claim formula.used_before(short, short_batch, short_need, period)
    == formula.used_before(daily, batch, need, @first_day(period))
  decreases (daily.size, 1)

  @same_unmet(short, daily, short_need, need, min(period, short_batch.expires + 1))
  @same_unmet(short, daily, short_need, need, short_batch.arrives)
}

proof fn Periods.same_unmet(
  self,
  short: [Batch],
  daily: [Batch],
  short_need: [Units],
  need: [Units],
  period: Int,
) {
  require @batches_stand_for(short, daily) and @need_stands_for(short_need, need)
  claim formula.unmet_before(short, short_need, period)
    == formula.unmet_before(daily, need, @first_day(period))
  decreases (daily.size, 0)

  if daily.size > 0 {
    last = daily.size - 1

    // The batches ahead leave the same need, and the last one meets as much of it.
    @same_unmet(short[..last], daily[..last], short_need, need, period)
    @same_use(short[..last], daily[..last], short[last], daily[last], short_need, need, period)
  } else {
    @same_need(short_need, need, max(0, min(period, short_need.size)))
  }
}

proof fn Periods.same_need(self, short: [Units], daily: [Units], period: Int) {
  require @need_stands_for(short, daily) and 0 <= period <= short.size
  claim short[..period].sum() == daily[..@starts[period]].sum()

  if period > 0 { @same_need(short, daily, period - 1) }
}

// Batches are used in the same order in both plans.
proof fn Periods.same_queue(
  self,
  short: Stockpile,
  daily: Stockpile,
  short_schedules: [Schedule],
  schedules: [Schedule],
  supply: Supply,
) {
  require @stockpile_stands_for(short, daily) and @schedules_stand_for(short_schedules, schedules)
  claim @batches_stand_for(
    queue_of(short, short_schedules, supply),
    queue_of(daily, schedules, supply),
  )

  @same_gifts(short_schedules, schedules, supply)
  @same_order(
    short.forecast(supply).stock + schedule.brought_by(short_schedules, supply),
    daily.forecast(supply).stock + schedule.brought_by(schedules, supply),
  )
}

proof fn Periods.same_gifts(self, short: [Schedule], daily: [Schedule], supply: Supply) {
  require @schedules_stand_for(short, daily)
  claim @batches_stand_for(schedule.brought_by(short, supply), schedule.brought_by(daily, supply))
  decreases daily.size

  if daily.size > 0 {
    last = daily.size - 1
    @same_gifts(short[..last], daily[..last], supply)
  }
}

proof fn Periods.same_order(self, short: [Batch], daily: [Batch]) {
  require @batches_stand_for(short, daily)
  claim @batches_stand_for(queue.in_order(short), queue.in_order(daily))
  decreases daily.size

  if daily.size > 0 {
    last = daily.size - 1
    @same_order(short[..last], daily[..last])
    @same_place(
      queue.in_order(short[..last]),
      queue.in_order(daily[..last]),
      short[last],
      daily[last],
    )
  }
}

proof fn Periods.same_place(
  self,
  short: [Batch],
  daily: [Batch],
  short_batch: Batch,
  batch: Batch,
) {
  require @batches_stand_for(short, daily) and @batch_stands_for(short_batch, batch)
  claim @batches_stand_for(queue.placed(short, short_batch), queue.placed(daily, batch))
  decreases daily.size

  if daily.size > 0 {
    last = daily.size - 1
    @same_place(short[..last], daily[..last], short_batch, batch)
    prove queue.goes_before(short_batch, short[last]) == queue.goes_before(batch, daily[last])
  }
}

// Cartons that are added to a period are added to its first day.
pub proof fn Periods.same_addition(
  self,
  short: Schedule,
  daily: Schedule,
  period: Day,
  day: Day,
  cartons: Int,
) {
  require @schedule_stands_for(short, daily) and @first_day(period) == day
  claim @schedule_stands_for(short.with_more(period, cartons), daily.with_more(day, cartons))

  @days_are_in_order()
  prove short.deliveries.find_where(it => it.day >= period)
    == daily.deliveries.find_where(it => it.day >= day)
}

pub proof fn Periods.same_cartons(self, short: Schedule, daily: Schedule) {
  require @schedule_stands_for(short, daily)
  claim cartons_in(short.deliveries) == cartons_in(daily.deliveries)
}
