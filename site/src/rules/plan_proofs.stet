// The rules by formula are the same as the rules on forecasts that have been played.
part of plan

pub proof fn Plan.is_sound(self) {
  claim keeps_rules(@baseline, @schedules)
  claim every at, current in @schedules { @accepts(at, current) }

  same_rules(@baseline, @schedules, @outcome.forecasts)
}

proof fn Plan.accepts_as_played(self, at: Int, proposal: Schedule, after: Forecast) {
  spec supply = proposal.pledge.supply

  require 0 <= at < @schedules.size and proposal.pledge == @schedules[at].pledge
  require follows(@baseline, @schedules.with_item_at(at, proposal), supply, after)

  claim @accepts(at, proposal)
    == (wastes_nothing(@baseline.forecast(supply), after)
      and fits(@outcome.forecasts.with_item_at(Int(supply), after), @baseline))

  same_rules(
    @baseline,
    @schedules.with_item_at(at, proposal),
    @outcome.forecasts.with_item_at(Int(supply), after),
  )
}

proof fn same_rules(baseline: Stockpile, schedules: [Schedule], forecasts: [Forecast]) {
  require forecasts.size == Supply.all.size
  require every supply: Supply { follows(baseline, schedules, supply, forecasts[Int(supply)]) }
  claim keeps_rules(baseline, schedules)
    == (fits(forecasts, baseline) and every supply: Supply {
      wastes_nothing(baseline.forecast(supply), forecasts[Int(supply)])
    })

  prove every supply: Supply {
    would_waste_nothing(baseline, schedules, supply)
      == wastes_nothing(baseline.forecast(supply), forecasts[Int(supply)])
  } by {
    same_waste(baseline, schedules, supply, forecasts[Int(supply)])
  }

  prove every store: Store {
    every day in 0..baseline.days {
      liters_with(baseline, schedules, store, day) == stockpile.liters_held(forecasts, store, day)
    }
  } by {
    same_space(baseline, schedules, forecasts, store, day)
  }
}

proof fn same_waste(baseline: Stockpile, schedules: [Schedule], supply: Supply, after: Forecast) {
  spec before = baseline.forecast(supply)

  require follows(baseline, schedules, supply, after)

  claim would_waste_nothing(baseline, schedules, supply) == wastes_nothing(before, after)

  gain.lost_by_formula(before.tracks, before.needed)
  gain.lost_by_formula(after.tracks, before.needed)
  prove (every track in after.tracks { not track.batch.is_donated() or track.unused == 0 })
    == (gain.lost(after.tracks, :expired_gift) == 0
      and gain.lost(after.tracks, :left_over_gift) == 0)
}

proof fn same_space(
  baseline: Stockpile,
  schedules: [Schedule],
  forecasts: [Forecast],
  store: Store,
  day: Int,
) {
  require forecasts.size == Supply.all.size and 0 <= day < baseline.days
  require every supply: Supply { follows(baseline, schedules, supply, forecasts[Int(supply)]) }
  claim liters_with(baseline, schedules, store, day) == stockpile.liters_held(forecasts, store, day)

  prove every supply: Supply {
    formula.liters_on(
      queue_of(baseline, schedules, supply),
      baseline.forecast(supply).needed,
      store,
      day,
    ) == stockpile.liters_in(forecasts[Int(supply)].tracks, store, day)
  } by {
    after = forecasts[Int(supply)]
    stockpile.liters_by_formula(after.tracks, after.needed, store, day)
  }
}

proof fn shorter_queue(
  baseline: Stockpile,
  schedules: [Schedule],
  fuller: [Schedule],
  supply: Supply,
) {
  require schedule.are_part_of(schedules, fuller)
  claim queue.is_within(queue_of(baseline, schedules, supply), queue_of(baseline, fuller, supply))
  claim queue.is_within(queue_of(baseline, [], supply), queue_of(baseline, schedules, supply))

  stock = baseline.forecast(supply).stock
  (few, many) = (schedule.brought_by(schedules, supply), schedule.brought_by(fuller, supply))
  schedule.brings_less(schedules, fuller, supply)
  queue.is_within_itself(stock)
  queue.keeps_its_order(stock + few, stock + many)
  queue.within_joined(stock, stock, schedule.brought_by([], supply), few)
}

proof fn wastes_less(
  baseline: Stockpile,
  schedules: [Schedule],
  fuller: [Schedule],
  supply: Supply,
) {
  require schedule.are_part_of(schedules, fuller) and would_waste_nothing(baseline, fuller, supply)
  claim would_waste_nothing(baseline, schedules, supply)

  shorter_queue(baseline, schedules, fuller, supply)
  (few, many) = (queue_of(baseline, schedules, supply), queue_of(baseline, fuller, supply))
  needed = baseline.forecast(supply).needed
  gain.more_loses_more(few, many, needed, :expired_gift)

  // The ministry's waste is between what it is with no gifts and with all, and those are equal.
  gain.more_loses_more(queue_of(baseline, [], supply), few, needed, :own_stock)
  gain.more_loses_more(few, many, needed, :own_stock)
}

proof fn takes_less(
  baseline: Stockpile,
  schedules: [Schedule],
  fuller: [Schedule],
  store: Store,
  day: Int,
) {
  require schedule.are_part_of(schedules, fuller)
  claim liters_with(baseline, schedules, store, day) <= liters_with(baseline, fuller, store, day)

  prove every supply: Supply {
    formula.liters_on(
      queue_of(baseline, schedules, supply),
      baseline.forecast(supply).needed,
      store,
      day,
    )
      <= formula.liters_on(
        queue_of(baseline, fuller, supply),
        baseline.forecast(supply).needed,
        store,
        day,
      )
  } by {
    shorter_queue(baseline, schedules, fuller, supply)
    formula.more_takes_more(
      queue_of(baseline, schedules, supply),
      queue_of(baseline, fuller, supply),
      baseline.forecast(supply).needed,
      store,
      day,
    )
  }
}

proof fn faster_wastes_nothing(
  slower: Stockpile,
  faster: Stockpile,
  schedules: [Schedule],
  supply: Supply,
) {
  require faster.is_no_slower_than(slower) and would_waste_nothing(slower, schedules, supply)
  claim would_waste_nothing(faster, schedules, supply)

  (own, all) = (queue_of(slower, [], supply), queue_of(slower, schedules, supply))
  (slow, fast) = (slower.forecast(supply).needed, faster.forecast(supply).needed)
  shorter_queue(slower, schedules, schedules, supply)
  gain.faster_loses_less(all, slow, fast)
  gain.more_loses_more(own, all, fast, :own_stock)
  gain.more_loses_more(own, all, slow, :expired_gift)
  gain.more_loses_more(own, all, slow, :left_over_gift)

  // The gifts were all gain at the slower use, and gain no less now. So they can't displace
  // anything.
  formula.faster_gains_more(own, all, slow, fast)
  gain.met_or_lost(own, slow)
  gain.met_or_lost(all, slow)
  gain.met_or_lost(own, fast)
  gain.met_or_lost(all, fast)
}

proof fn faster_takes_less(
  slower: Stockpile,
  faster: Stockpile,
  schedules: [Schedule],
  store: Store,
  day: Int,
) {
  require faster.is_no_slower_than(slower)
  claim liters_with(faster, schedules, store, day) <= liters_with(slower, schedules, store, day)

  prove every supply: Supply {
    formula.liters_on(
      queue_of(faster, schedules, supply),
      faster.forecast(supply).needed,
      store,
      day,
    )
      <= formula.liters_on(
        queue_of(slower, schedules, supply),
        slower.forecast(supply).needed,
        store,
        day,
      )
  } by {
    formula.faster_takes_less(
      queue_of(slower, schedules, supply),
      slower.forecast(supply).needed,
      faster.forecast(supply).needed,
      store,
      day,
    )
  }
}
