// Taking as many cartons of each lot as will go on the days that it already has.
must only panic explicitly

import ../batch { Cartons, Day }
import ../plan { Plan, keeps_rules, less_is_safe }
import ../schedule { Pledge, Schedule, cartons_in }
import ../stockpile { Stockpile }
import ./steps { adopt, is_for, is_step, no_splitting, only_gains }

part filling_proofs

// Where every search starts: as much of each lot as can come on its proposed day.
pub fn on_proposed_days(baseline: Stockpile, pledges: [Pledge]) -> Plan {
  require baseline.forecasts.all(forecast => forecast.gifts.is_empty())
  claim result.baseline == baseline and result.pledges() == pledges
  claim every schedule in result.schedules {
    schedule.deliveries.size <= 1 and schedule.keeps_its_day()
  }

  var plan = Plan.empty(baseline, pledges) else panic("the ministry's own stock fits")
  fill(edit plan)
  plan
}

// Takes as much more of each lot as it can, without asking for any new day.
internal fn fill(edit plan: Plan) {
  claim is_step(old plan, plan, [], no_splitting)
  claim is_full(plan) and only_gains(old plan, plan)

  for at in 0..plan.schedules.size {
    invariant every it in 0..at { not takes_one_more(plan.baseline, plan.schedules, it) }

    fuller = topped_up(plan, at, days_of(plan.schedules[at]))
    proof stay_full(plan, at, fuller)
    if fuller.cartons() > plan.schedules[at].cartons() { adopt(edit plan, at, fuller) }
  }
}

// No lot could send one more carton on any of its days.
pub spec fn is_full(plan: Plan) -> Bool {
  every at in 0..plan.schedules.size { not takes_one_more(plan.baseline, plan.schedules, at) }
}

pub spec fn takes_one_more(baseline: Stockpile, schedules: [Schedule], at: Int) -> Bool {
  opaque

  any day: Day { takes_one_on(baseline, schedules, at, day) }
}

internal spec fn takes_one_on(
  baseline: Stockpile,
  schedules: [Schedule],
  at: Int,
  day: Day,
) -> Bool {
  0 <= at < schedules.size
    and is_judged_on(schedules[at], day)
    and cartons_in(schedules[at].deliveries) < schedules[at].pledge.cartons
    and keeps_rules(baseline, schedules.with_item_at(at, schedules[at].with_more(day, 1)))
}

internal spec fn is_judged_on(schedule: Schedule, day: Int) -> Bool {
  if schedule.deliveries.is_empty() {
    day == schedule.pledge.proposed
  } else {
    schedule.delivers_on(day)
  }
}

internal fn days_of(schedule: Schedule) -> List<Day> {
  claim result.size > 0

  claim every day: Day { result.has(day) == is_judged_on(schedule, day) }

  if schedule.deliveries.is_empty() { return [schedule.pledge.proposed] }
  schedule.deliveries.map(delivery => delivery.day)
}

// A lot's schedule, with as many more cartons as would go on each of these days in turn.
internal fn topped_up(plan: Plan, at: Size, days: [Day]) -> Schedule {
  proved require at < plan.schedules.size
  proved require every day: Day { days.has(day) == is_judged_on(plan.schedules[at], day) }
  spec current = plan.schedules[at]
  claim plan.accepts(at, result) and is_top_up(current, result)
  claim not takes_one_more(plan.baseline, plan.schedules.with_item_at(at, result), at)
  claim (result != current) == takes_one_more(plan.baseline, plan.schedules, at)

  proof plan.is_sound()
  var schedule = copy plan.schedules[at]
  for done, day in days {
    invariant plan.accepts(at, schedule) and is_top_up(current, schedule)
    invariant schedule == current or takes_one_more(plan.baseline, plan.schedules, at)
    invariant every other in days[..done] {
      not takes_one_on(plan.baseline, plan.schedules.with_item_at(at, schedule), at, other)
    }

    if ministry_can_take(plan, at, schedule, day, 1) {
      cartons = most_cartons(plan, at, schedule, day)
      prove schedule != current or takes_one_on(plan.baseline, plan.schedules, at, day)
      proof tops_up(plan, at, schedule, day, cartons)
      schedule = schedule.plus(day, cartons)
    }
  }

  schedule
}

// Whether `fuller` has the same days, and is the same schedule unless it has more cartons.
internal spec fn is_top_up(schedule: Schedule, fuller: Schedule) -> Bool {
  schedule.is_part_of(fuller)
    and (every day: Day { is_judged_on(fuller, day) == is_judged_on(schedule, day) })
    and fuller.deliveries.size <= max(1, schedule.deliveries.size)
    and (fuller == schedule or cartons_in(fuller.deliveries) > cartons_in(schedule.deliveries))
}

internal fn ministry_can_take(
  plan: Plan,
  at: Size,
  schedule: Schedule,
  day: Day,
  cartons: Int,
) -> Bool {
  proved require is_for(plan, at, schedule) and schedule.donor_can_add(day, 0) and cartons > 0

  cartons <= schedule.cartons_left() and plan.obstacle(at, schedule.plus(day, cartons)) is none
}

// Returns the most cartons that could be added to a schedule on this day, for the pledge at `at`.
// If some cartons are refused then so are any more, which is why a binary search works.
pub fn most_cartons(plan: Plan, at: Size, schedule: Schedule, day: Day) -> Cartons {
  proved require is_for(plan, at, schedule) and schedule.donor_can_add(day, 0)
  claim result <= schedule.cartons_left()
  claim every cartons: Cartons {
    if cartons > 0 and schedule.donor_can_add(day, cartons) {
      plan.accepts(at, schedule.with_more(day, cartons)) == (cartons <= result)
    }
  }

  var accepted: Cartons = 0, refused = Int(schedule.cartons_left()) + 1
  while refused - accepted > 1 {
    invariant accepted < refused <= schedule.cartons_left() + 1
    invariant accepted == 0 or plan.accepts(at, schedule.with_more(day, accepted))
    invariant refused > schedule.cartons_left()
      or not plan.accepts(at, schedule.with_more(day, refused))

    cartons = (accepted + refused) / 2
    if plan.obstacle(at, schedule.plus(day, cartons)) is none {
      accepted = cartons
    } else {
      refused = cartons
    }
  }

  prove every cartons: Cartons {
    if cartons > 0 and schedule.donor_can_add(day, cartons) {
      plan.accepts(at, schedule.with_more(day, cartons)) == (cartons <= accepted)
    }
  } by {
    if cartons <= accepted {
      takes_part(plan, at, schedule.with_more(day, cartons), schedule.with_more(day, accepted))
    } else {
      takes_part(plan, at, schedule.with_more(day, refused), schedule.with_more(day, cartons))
    }
  }

  accepted
}
