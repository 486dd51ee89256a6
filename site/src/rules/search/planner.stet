// Searches for a good plan, by giving its steps turns. They only propose: Plan decides, so a slip
// in this folder could make a recommendation smaller than it might be, but never unsafe. It's all
// run on whatever offer is saved, so it mustn't panic or go on for ever.
//
// Every step takes the lots in the plan's own order, which precedence.stet has decided.
must only panic explicitly

import ../batch { Day }
import ../plan { Plan, keeps_rules }
import ../schedule { DeliveryLimit, Schedule, cartons_in }
import ../stockpile { Stockpile }
import ./filling { is_full }
import ./making_way { Move, make_way }
import ./own_dates { move_or_split_lots, redate_deliveries }
import ./steps { adopt, is_step, kept_back, no_splitting }

// A plan, and the moves by which its lots made way for others.
pub data Found { plan: Plan, moves: List<Move> = [] }

// Finds better days for a plan that's been filled on the donor's own. `days` are the ones to try,
// besides those that the donor named.
pub fn best_plan(start: Plan, days: [Day], limit: DeliveryLimit) -> Found {
  claim improves(start, result.plan, days, limit)
  claim terminates

  just_one = search(Found { plan: start }, days, 1)
  if limit == 1 { return just_one }
  up_to_two = no_worse_than(just_one, start, days, 2)
  if limit == 2 { return up_to_two }
  no_worse_than(up_to_two, start, days, limit)
}

// What a whole search promises of the plan that it ends with.
pub spec fn improves(before: Plan, after: Plan, days: [Day], limit: Int) -> Bool {
  is_step(before, after, days, limit) and is_full(after) and is_settled(after)
}

// One lot's extra delivery can shut another lot out. If that does worse than a lower limit did, the
// search goes on from the lower limit's plan instead.
fn no_worse_than(lower: Found, start: Plan, days: [Day], limit: DeliveryLimit) -> Found {
  claim improves(start, result.plan, days, limit) or improves(lower.plan, result.plan, days, limit)
  claim sent(result.plan) >= sent(lower.plan)

  afresh = search(Found { plan: start }, days, limit)
  if cartons_sent(afresh.plan) >= cartons_sent(lower.plan) {
    afresh
  } else {
    search(lower, days, limit)
  }
}

pub proof fn higher_limit_sends_as_much(
  start: Plan,
  days: [Day],
  lower: DeliveryLimit,
  higher: DeliveryLimit,
) {
  require lower <= higher
  claim if best_plan(start, days, lower) returns few {
    if best_plan(start, days, higher) returns many { sent(few.plan) <= sent(many.plan) }
  }
}

fn cartons_sent(plan: Plan) -> Int {
  claim result == sent(plan)

  plan.schedules.sum(schedule => Int(schedule.cartons()))
}

pub spec fn sent(plan: Plan) -> Int {
  plan.schedules.sum(schedule => cartons_in(schedule.deliveries))
}

// Changes a plan a step at a time, for as long as that adds cartons.
fn search(from: Found, days: [Day], limit: DeliveryLimit) -> Found {
  claim improves(from.plan, result.plan, days, limit)
  claim terminates

  // Each step can open a way for another, so they take turns until none adds a carton.
  var plan = copy from.plan, moves = copy from.moves
  loop {
    invariant is_step(from.plan, plan, days, limit)
    decreases kept_back(plan)

    go_back(edit plan)
    before = copy plan.schedules
    move_or_split_lots(edit plan, days, limit)
    moves += make_way(edit plan, days, :for_room)

    // A move for waste can use up need that a better date would have made more of, so it waits.
    if plan.schedules == before { moves += make_way(edit plan, days, :for_waste) }

    // This step is the slowest, and by going last it can only add to what the others find.
    if plan.schedules == before { redate_deliveries(edit plan, days) }
    if plan.schedules == before { return Found { plan, moves } }
  }
}

// A later move can make an earlier one needless. So a lot goes back to its proposed day if all that
// it's getting could now come then.
fn go_back(edit plan: Plan) {
  claim is_step(old plan, plan, [], no_splitting)
  claim is_settled(plan) and kept_back(plan) == kept_back(old plan)
  claim terminates

  while first_to_go_back(plan) is some(at) {
    decreases plan.schedules.count(schedule => not schedule.keeps_its_day())

    adopt(edit plan, at, plan.schedules[at].on_its_day())
  }
}

fn first_to_go_back(plan: Plan) -> Size? {
  claim if result is some(at) {
    at < plan.schedules.size and could_go_back(plan.baseline, plan.schedules, at)
  } else {
    is_settled(plan)
  }

  for at, schedule in plan.schedules {
    if not schedule.keeps_its_day() and plan.obstacle(at, schedule.on_its_day()) is none {
      return at
    }
  }

  none
}

// No lot is moved or split if all that it's getting could come on its proposed day.
pub spec fn is_settled(plan: Plan) -> Bool {
  every at in 0..plan.schedules.size { not could_go_back(plan.baseline, plan.schedules, at) }
}

spec fn could_go_back(baseline: Stockpile, schedules: [Schedule], at: Int) -> Bool {
  require 0 <= at < schedules.size

  (pledge, deliveries) = (schedules[at].pledge, schedules[at].deliveries)
  unmoved = Schedule.empty(pledge).with_more(pledge.proposed, cartons_in(deliveries))
  deliveries.any(delivery => delivery.day != pledge.proposed)
    and keeps_rules(baseline, schedules.with_item_at(at, unmoved))
}
