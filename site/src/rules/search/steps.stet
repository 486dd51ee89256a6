// What the search's steps share: the promises that each keeps, the days that it tries, and how
// much a change has to gain.
must only panic explicitly

import ../batch { Day }
import ../plan { Plan }
import ../schedule { Pledge, Schedule, cartons_in }

// What every step of the search promises. It's a plan for the same ministry and the same lots, in
// which no lot has fewer cartons, more deliveries than the limit, or a day that wasn't to be tried.
internal spec fn is_step(before: Plan, after: Plan, days: [Day], limit: Int) -> Bool {
  after.baseline == before.baseline
    and after.pledges() == before.pledges()
    and no_lot_loses(before, after)
    and keeps_to_limit(before, after, limit)
    and keeps_to_days(before, after, days)
}

// The limit for a step that gives no lot another delivery, unless it had none.
internal const no_splitting = 1

spec fn no_lot_loses(before: Plan, after: Plan) -> Bool {
  after.schedules.size == before.schedules.size and every at in 0..before.schedules.size {
    cartons_in(after.schedules[at].deliveries) >= cartons_in(before.schedules[at].deliveries)
  }
}

// No lot gets more deliveries than it had, unless it's still within this limit.
spec fn keeps_to_limit(before: Plan, after: Plan, limit: Int) -> Bool {
  after.schedules.size == before.schedules.size and every at in 0..before.schedules.size {
    after.schedules[at].deliveries.size <= max(limit, before.schedules[at].deliveries.size)
  }
}

// No lot gets a new day, unless it's one of these or one that its pledge names.
pub spec fn keeps_to_days(before: Plan, after: Plan, days: [Day]) -> Bool {
  after.schedules.size == before.schedules.size and every at in 0..before.schedules.size {
    only_adds_tried_days(before.schedules[at], after.schedules[at], days)
  }
}

internal spec fn only_adds_tried_days(before: Schedule, after: Schedule, days: [Day]) -> Bool {
  after.pledge == before.pledge and every day: Day {
    if after.delivers_on(day) {
      before.delivers_on(day) or is_tried(before.pledge, days, day)
    }
  }
}

internal spec fn is_tried(pledge: Pledge, days: [Day], day: Int) -> Bool {
  pledge.earliest <= day <= pledge.latest
    and (day == pledge.proposed or day == pledge.earliest or days.any(it => it == day))
}

// A plan is only changed if that adds cartons.
internal spec fn only_gains(before: Plan, after: Plan) -> Bool {
  after.schedules == before.schedules or kept_back(after) < kept_back(before)
}

internal spec fn kept_back(plan: Plan) -> Int {
  claim result >= 0

  plan.schedules.sum(schedule => schedule.pledge.cartons - cartons_in(schedule.deliveries))
}

// The days that the donor could make, with the nearest to the one that they proposed first.
internal fn days_to_try(schedule: Schedule, days: [Day]) -> List<Day> {
  claim every day in result { is_tried(schedule.pledge, days, day) }

  pledge = schedule.pledge
  Set.of([pledge.proposed, pledge.earliest] + days)
    .keys()
    .filter(day => pledge.earliest <= day <= min(pledge.latest, pledge.expires))
    .sorted_by(day => (day - pledge.proposed).abs())
}

// Another day or another truck is a nuisance, so it has to bring a twentieth more cartons than this
// schedule has, or else all the rest.
internal fn worth_a_change(schedule: Schedule) -> Int {
  schedule.cartons() + max(1, min(schedule.cartons() / 20, schedule.cartons_left()))
}

internal spec fn is_for(plan: Plan, at: Size, schedule: Schedule) -> Bool {
  at < plan.schedules.size and schedule.pledge == plan.schedules[at].pledge
}

internal fn adopt(edit plan: Plan, at: Size, schedule: Schedule) {
  proved require plan.accepts(at, schedule)
  claim plan.baseline == old plan.baseline and plan.pledges() == (old plan).pledges()
  claim plan.schedules == (old plan.schedules).with_item_at(at, schedule)

  plan.adopt(at, schedule) catch _ { ruled_out("the plan has said that it would take this") }
}

// Every call of this has to be proved never to happen.
internal fn ruled_out(why: Str) -> never {
  proved require false

  panic("{why}")
}
