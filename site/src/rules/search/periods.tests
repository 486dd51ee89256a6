import ../fixtures { SmallDay }
import ./filling { most_cartons }
import ./worlds { draw_world }

test "a condensed plan takes as many cartons as the daily one" (seed: u64, day: SmallDay) {
  plan = draw_world(seed).plan_before_making_way(2)
  periods = Periods(plan, [day])
  condensed = periods.condense(plan)
  for at, schedule in plan.schedules {
    if day < schedule.pledge.earliest or day > schedule.pledge.latest { continue }
    afresh = Schedule.empty(condensed.schedules[at].pledge)
    expect most_cartons(condensed, at, afresh, periods.number(day))
      == most_cartons(plan, at, Schedule.empty(schedule.pledge), day)
  }
}
