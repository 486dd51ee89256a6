// Why a lot that can take no more stays that way as the plan fills up.
part of filling

internal proof fn takes_part(plan: Plan, at: Int, schedule: Schedule, fuller: Schedule) {
  require schedule.is_part_of(fuller)
  claim if plan.accepts(at, fuller) { plan.accepts(at, schedule) }

  if 0 <= at < plan.schedules.size {
    less_is_safe(
      plan.baseline,
      plan.schedules.with_item_at(at, schedule),
      plan.schedules.with_item_at(at, fuller),
    )
  }
}

// A carton that was refused is still refused once a lot has been topped up.
proof fn still_refused(
  baseline: Stockpile,
  schedules: [Schedule],
  topped: Int,
  fuller: Schedule,
  at: Int,
  day: Day,
) {
  require 0 <= topped < schedules.size and is_top_up(schedules[topped], fuller)

  spec after = schedules.with_item_at(topped, fuller)
  claim if takes_one_on(baseline, after, at, day) { takes_one_on(baseline, schedules, at, day) }

  if takes_one_on(baseline, after, at, day) {
    (few, many) = (schedules[at].with_more(day, 1), after[at].with_more(day, 1))
    less_is_safe(baseline, schedules.with_item_at(at, few), after.with_item_at(at, many))
  }
}

proof fn stay_full(plan: Plan, topped: Int, fuller: Schedule) {
  require 0 <= topped < plan.schedules.size and is_top_up(plan.schedules[topped], fuller)

  spec after = plan.schedules.with_item_at(topped, fuller)
  claim every at in 0..after.size {
    if takes_one_more(plan.baseline, after, at) {
      takes_one_more(plan.baseline, plan.schedules, at)
    }
  }

  claim if fuller == plan.schedules[topped] { after == plan.schedules }

  prove every at in 0..after.size {
    every day: Day {
      if takes_one_on(plan.baseline, after, at, day) {
        takes_one_on(plan.baseline, plan.schedules, at, day)
      }
    }
  } by {
    still_refused(plan.baseline, plan.schedules, topped, fuller, at, day)
  }
}

// Adding the most that one day allows leaves no room on that day, and makes none on any other.
proof fn tops_up(plan: Plan, at: Int, schedule: Schedule, day: Day, cartons: Cartons) {
  require 0 <= at < plan.schedules.size
    and plan.accepts(at, schedule)
    and is_judged_on(schedule, day)

  spec left = schedule.pledge.cartons - cartons_in(schedule.deliveries)

  require 1 <= cartons <= left
  require cartons == left or not plan.accepts(at, schedule.with_more(day, cartons + 1))

  spec fuller = schedule.with_more(day, cartons)
  spec before = plan.schedules.with_item_at(at, schedule)
  spec after = plan.schedules.with_item_at(at, fuller)
  claim is_top_up(schedule, fuller)
  claim every other: Day {
    if takes_one_on(plan.baseline, after, at, other) {
      other != day and takes_one_on(plan.baseline, before, at, other)
    }
  }

  if cartons < left {
    takes_part(plan, at, schedule.with_more(day, cartons + 1), fuller.with_more(day, 1))
  }

  prove every other: Day {
    if takes_one_on(plan.baseline, after, at, other) {
      takes_one_on(plan.baseline, before, at, other)
    }
  } by {
    still_refused(plan.baseline, before, at, fuller, at, other)
  }
}
