// Why a lot that can take no more stays that way as the plan fills up, and why a move that was
// tried on the condensed plan can be carried out.
part of planner

proof fn takes_part(plan: Plan, at: Int, schedule: Schedule, fuller: Schedule) {
  require schedule.is_part_of(fuller)
  claim if plan.accepts(at, fuller) { plan.accepts(at, schedule) }

  if 0 <= at < plan.schedules.size {
    less_is_safe(
      plan.baseline,
      plan.schedules.with_item_at(at, schedule),
      plan.schedules.with_item_at(at, fuller),
    )
  }
}

// A carton that was refused is still refused once a lot has been topped up.
proof fn still_refused(
  baseline: Stockpile,
  schedules: [Schedule],
  topped: Int,
  fuller: Schedule,
  at: Int,
  day: Day,
) {
  require 0 <= topped < schedules.size and is_top_up(schedules[topped], fuller)

  spec after = schedules.with_item_at(topped, fuller)
  claim if takes_one_on(baseline, after, at, day) { takes_one_on(baseline, schedules, at, day) }

  if takes_one_on(baseline, after, at, day) {
    (few, many) = (schedules[at].with_more(day, 1), after[at].with_more(day, 1))
    less_is_safe(baseline, schedules.with_item_at(at, few), after.with_item_at(at, many))
  }
}

proof fn stay_full(plan: Plan, topped: Int, fuller: Schedule) {
  require 0 <= topped < plan.schedules.size and is_top_up(plan.schedules[topped], fuller)

  spec after = plan.schedules.with_item_at(topped, fuller)
  claim every at in 0..after.size {
    if takes_one_more(plan.baseline, after, at) {
      takes_one_more(plan.baseline, plan.schedules, at)
    }
  }

  claim if fuller == plan.schedules[topped] { after == plan.schedules }

  prove every at in 0..after.size {
    every day: Day {
      if takes_one_on(plan.baseline, after, at, day) {
        takes_one_on(plan.baseline, plan.schedules, at, day)
      }
    }
  } by {
    still_refused(plan.baseline, plan.schedules, topped, fuller, at, day)
  }
}

// Adding the most that one day allows leaves no room on that day, and makes none on any other.
proof fn tops_up(plan: Plan, at: Int, schedule: Schedule, day: Day, cartons: Cartons) {
  require 0 <= at < plan.schedules.size
    and plan.accepts(at, schedule)
    and is_judged_on(schedule, day)

  spec left = schedule.pledge.cartons - cartons_in(schedule.deliveries)

  require 1 <= cartons <= left
  require cartons == left or not plan.accepts(at, schedule.with_more(day, cartons + 1))

  spec fuller = schedule.with_more(day, cartons)
  spec before = plan.schedules.with_item_at(at, schedule)
  spec after = plan.schedules.with_item_at(at, fuller)
  claim is_top_up(schedule, fuller)
  claim every other: Day {
    if takes_one_on(plan.baseline, after, at, other) {
      other != day and takes_one_on(plan.baseline, before, at, other)
    }
  }

  if cartons < left {
    takes_part(plan, at, schedule.with_more(day, cartons + 1), fuller.with_more(day, 1))
  }

  prove every other: Day {
    if takes_one_on(plan.baseline, after, at, other) {
      takes_one_on(plan.baseline, before, at, other)
    }
  } by {
    still_refused(plan.baseline, before, at, fuller, at, other)
  }
}

// Room or need that a move frees in the condensed plan is there in the daily one too.
proof fn same_room(
  periods: Periods,
  short: Plan,
  daily: Plan,
  trial: Plan,
  move: Move,
  moved: Schedule,
) {
  require periods.plan_stands_for(short, daily) and move.mover < daily.schedules.size
  require trial.baseline == short.baseline

  spec after = daily.schedules.with_item_at(move.mover, moved)

  require periods.schedules_stand_for(trial.schedules, after)
  require takes_one_more(trial.baseline, trial.schedules, move.helped)

  claim keeps_rules(daily.baseline, after) and takes_one_more(daily.baseline, after, move.helped)

  at = move.helped
  trial.is_sound()

  // The move keeps the rules, and so does one more carton on the first day of the same period.
  periods.same_rules(trial.baseline, daily.baseline, trial.schedules, after)
  prove every period: Day {
    if takes_one_on(trial.baseline, trial.schedules, at, period) {
      takes_one_more(daily.baseline, after, at)
    }
  } by {
    prove is_judged_on(after[at], periods.first_day(period))
    day = Day(periods.first_day(period))
    (short_more, more) = (trial.schedules[at].with_more(period, 1), after[at].with_more(day, 1))
    periods.same_addition(trial.schedules[at], after[at], period, day, 1)
    periods.same_rules(
      trial.baseline,
      daily.baseline,
      trial.schedules.with_item_at(at, short_more),
      after.with_item_at(at, more),
    )
    prove takes_one_on(daily.baseline, after, at, day)
  }
}

// Periods that are picked in the condensed plan start on the days that were to be tried.
proof fn same_days(
  periods: Periods,
  start: Schedule,
  current: Schedule,
  best: Schedule,
  better: Schedule,
  choices: [Day],
  days: [Day],
) {
  require periods.schedule_stands_for(start, current) and periods.schedule_stands_for(best, better)
  require better.pledge == current.pledge
  require every period in choices { is_tried(current.pledge, days, periods.first_day(period)) }
  require only_adds(start, best, choices)
  claim only_adds_tried_days(current, better, days)

  prove every at, delivery in better.deliveries {
    current.delivers_on(delivery.day) or is_tried(current.pledge, days, delivery.day)
  } by {
    prove best.delivers_on(best.deliveries[at].day)
  }
}

pub proof fn higher_limit_sends_as_much(
  start: Plan,
  days: [Day],
  lower: schedule.DeliveryLimit,
  higher: schedule.DeliveryLimit,
) {
  require lower <= higher
  claim if best_plan(start, days, lower) returns few {
    if best_plan(start, days, higher) returns many { sent(few.plan) <= sent(many.plan) }
  }
}
