// Better days for one lot at a time, while the others stay as they are.
must only panic explicitly

import ../batch { Day }
import ../plan { Plan }
import ../schedule { DeliveryLimit, Schedule, cartons_in }
import ./filling { fill, is_full, ministry_can_take, most_cartons }
import ./periods { Periods }
import ./steps {
  adopt, days_to_try, is_for, is_step, is_tried, no_splitting, only_adds_tried_days, only_gains,
  worth_a_change,
}

// A lot that moves can leave room for one that has already had its turn. The search does come round
// again, but only after filling and making way, which may have spent that room. So the lots get a
// second turn first. Without it, some offers would get other deliveries.
const rounds = 2

// Moves or splits a lot's delivery wherever that lets more of it be used.
internal fn move_or_split_lots(edit plan: Plan, days: [Day], limit: DeliveryLimit) {
  claim is_step(old plan, plan, days, limit)
  claim is_full(plan) and only_gains(old plan, plan)
  claim terminates

  for _ in 0..rounds {
    invariant is_step(old plan, plan, days, limit)

    var has_changed = false
    for at in 0..plan.schedules.size {
      if better_schedule(plan, at, days, :move_or_split(limit)) is some(better) {
        adopt(edit plan, at, better)
        has_changed = true
      }
    }

    if not has_changed { break }
  }

  fill(edit plan)
}

// Gives one of a lot's deliveries another day, wherever that lets about 5% more of it be used.
internal fn redate_deliveries(edit plan: Plan, days: [Day]) {
  claim is_step(old plan, plan, days, no_splitting)
  claim is_full(plan) and only_gains(old plan, plan)
  claim terminates

  for at in 0..plan.schedules.size {
    invariant is_step(old plan, plan, days, no_splitting)

    // `move_or_split_lots` has tried every day for a lot that has just one.
    if plan.schedules[at].deliveries.size < 2 { continue }
    if better_schedule(plan, at, days, :redate_one) is some(better) { adopt(edit plan, at, better) }
  }

  fill(edit plan)
}

// The two ways to look for better days for one lot.
type Change = move_or_split(limit: DeliveryLimit) | redate_one

// The lot's schedule after this kind of change, if one is worth making. It's looked for on the
// condensed plan, and turned back into days.
fn better_schedule(plan: Plan, at: Size, days: [Day], change: Change) -> Schedule? {
  proved require at < plan.schedules.size
  claim if result is some(better) {
    sends_more(plan, at, better, change) and only_adds_tried_days(plan.schedules[at], better, days)
  }

  current = plan.schedules[at]
  if current.cartons_left() == 0 { return none }

  periods = Periods(plan, days)
  condensed = periods.condense(plan)
  start = condensed.schedules[at]
  proof periods.same_cartons(start, current)
  choices = days_to_try(current, days).map(day => periods.number(day))
  best = try match change {
    :move_or_split(limit) => moved_or_split(condensed, at, choices, limit)
    :redate_one => with_one_redated(condensed, at, choices)
  }

  better = periods.expand_schedule(best, current.pledge)
  proof periods.same_verdict(condensed, plan, at, best, better)
  proof same_days(periods, start, current, best, better, choices, days)
  better
}

// Whether the plan would take more of a lot this way, in no more deliveries than the change allows.
spec fn sends_more(plan: Plan, at: Size, better: Schedule, change: Change) -> Bool {
  plan.accepts(at, better)
    and cartons_in(better.deliveries) > cartons_in(plan.schedules[at].deliveries)
    and better.deliveries.size <= match change {
      :move_or_split(limit) => max(limit, plan.schedules[at].deliveries.size)
      :redate_one => plan.schedules[at].deliveries.size
    }
}

// Whether `after` is only delivered on the days of `before`, or on some of these.
spec fn only_adds_days(before: Schedule, after: Schedule, days: [Day]) -> Bool {
  every day: Day {
    if after.delivers_on(day) { before.delivers_on(day) or days.has(day) }
  }
}

// Periods that are picked in the condensed plan start on the days that were to be tried.
proof fn same_days(
  periods: Periods,
  start: Schedule,
  current: Schedule,
  best: Schedule,
  better: Schedule,
  choices: [Day],
  days: [Day],
) {
  require periods.schedule_stands_for(start, current) and periods.schedule_stands_for(best, better)
  require better.pledge == current.pledge
  require every period in choices { is_tried(current.pledge, days, periods.first_day(period)) }
  require only_adds_days(start, best, choices)
  claim only_adds_tried_days(current, better, days)

  prove every at, delivery in better.deliveries {
    current.delivers_on(delivery.day) or is_tried(current.pledge, days, delivery.day)
  } by {
    prove best.delivers_on(best.deliveries[at].day)
  }
}

// Tries both adding deliveries to the ones that the lot has, and starting it afresh.
fn moved_or_split(plan: Plan, at: Size, days: [Day], limit: DeliveryLimit) -> Schedule? {
  proved require at < plan.schedules.size
  proved require every day in days { plan.schedules[at].donor_can_add(day, 0) }
  claim if result is some(better) {
    sends_more(plan, at, better, :move_or_split(limit))
      and only_adds_days(plan.schedules[at], better, days)
  }

  current = plan.schedules[at]
  extended = extend(plan, at, current, days, limit)
  afresh = extend(plan, at, Schedule.empty(current.pledge), days, limit)
  is_simpler =
    afresh.cartons() >= extended.cartons() and afresh.deliveries.size < extended.deliveries.size
  best = if is_simpler or afresh.cartons() >= worth_a_change(extended) { afresh } else { extended }
  if best.cartons() > current.cartons() { best } else { none }
}

// Adds the best delivery that's left, again and again, until the limit or until none is worth it.
fn extend(plan: Plan, at: Size, start: Schedule, days: [Day], limit: DeliveryLimit) -> Schedule {
  proved require is_for(plan, at, start)
  proved require every day in days { start.donor_can_add(day, 0) }
  claim result.deliveries.size <= max(limit, start.deliveries.size)
  claim result == start or plan.accepts(at, result)
  claim only_adds_days(start, result, days)

  var schedule = copy start
  while schedule.deliveries.size < limit and schedule.cartons_left() > 0 {
    decreases schedule.pledge.cartons - cartons_in(schedule.deliveries)

    schedule = with_one_more_delivery(plan, at, schedule, days) else break
  }

  schedule
}

// Adds cartons on the first of these days to take the most, if that's worth it.
fn with_one_more_delivery(plan: Plan, at: Size, schedule: Schedule, days: [Day]) -> Schedule? {
  proved require is_for(plan, at, schedule)
  proved require every day in days { schedule.donor_can_add(day, 0) }
  claim if result is some(longer) {
    plan.accepts(at, longer)
      and longer.pledge == schedule.pledge
      and cartons_in(longer.deliveries) > cartons_in(schedule.deliveries)
      and longer.deliveries.size <= schedule.deliveries.size + 1
      and only_adds_days(schedule, longer, days)
  }

  var best: Schedule? = none, needed = worth_a_change(schedule) - schedule.cartons()
  for day in days {
    if not ministry_can_take(plan, at, schedule, day, needed) { continue }
    cartons = most_cartons(plan, at, schedule, day)
    (best, needed) = (schedule.plus(day, cartons), cartons + 1)
  }

  best
}

// Tries each of these days in place of each of the lot's own. In a tie, the first of them stands.
fn with_one_redated(plan: Plan, at: Size, days: [Day]) -> Schedule? {
  proved require at < plan.schedules.size
  proved require every day in days { plan.schedules[at].donor_can_add(day, 0) }
  claim if result is some(better) { is_redated(plan, at, better, days) }

  current = plan.schedules[at]
  var best: Schedule? = none, needed = worth_a_change(current)
  for to in days {
    invariant needed > cartons_in(current.deliveries)
    invariant if best is some(found) { is_redated(plan, at, found, days) }

    for delivery in current.deliveries {
      invariant needed > cartons_in(current.deliveries)

      if delivery.day == to { continue }
      better = filled_afresh(plan, at, current.moved(delivery.day, to), needed) else continue
      (best, needed) = (better, better.cartons() + 1)
    }
  }

  best
}

spec fn is_redated(plan: Plan, at: Size, better: Schedule, days: [Day]) -> Bool {
  sends_more(plan, at, better, :redate_one) and only_adds_days(plan.schedules[at], better, days)
}

// Empties a schedule, and fills its days again from the earliest on. It's none unless that comes to
// as many cartons as are needed.
fn filled_afresh(plan: Plan, at: Size, dated: Schedule, needed: Int) -> Schedule? {
  proved require is_for(plan, at, dated) and needed > 0
  claim if result is some(filled) {
    plan.accepts(at, filled)
      and cartons_in(filled.deliveries) >= needed
      and filled.deliveries.size <= dated.deliveries.size
      and only_adds_days(dated, filled, [])
  }

  if needed > dated.pledge.cartons { return none }

  var schedule = Schedule.empty(dated.pledge)
  for done, delivery in dated.deliveries {
    invariant schedule.pledge == dated.pledge and schedule.deliveries.size <= done
    invariant cartons_in(schedule.deliveries) == 0 or plan.accepts(at, schedule)

    // Most fall short, and one try often shows it: a later day may have room, but can't cure waste.
    missing = needed - schedule.cartons()
    if missing > 0 and plan.obstacle(at, schedule.plus(delivery.day, missing)) is some(obstacle) {
      if obstacle is not :no_room(_, _) or done == dated.deliveries.size - 1 { return none }
    }

    schedule = schedule.plus(delivery.day, most_cartons(plan, at, schedule, delivery.day))
  }

  if schedule.cartons() >= needed { schedule } else { none }
}
