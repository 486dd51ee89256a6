// Questions about a finished plan, which the advice on each lot answers.
must only panic explicitly

import ../plan { Obstacle, Plan }
import ../schedule { Schedule }
import ./filling { days_of, is_full, ministry_can_take, takes_one_more }
import ./making_way { Move }

// Why one more carton of this lot can't go with its last delivery. It's none if all are taken.
pub fn obstacle_to_more(plan: Plan, at: Size) -> Obstacle? {
  proved require at < plan.schedules.size
  claim if is_full(plan) { (result is none) == (plan.schedules[at].cartons_left() == 0) }

  schedule = plan.schedules[at]
  if schedule.cartons_left() == 0 { return none }
  plan.obstacle(at, schedule.plus(try days_of(schedule).last(), 1))
}

// Whether this lot could send one more carton on any of its days.
pub fn would_take_more(plan: Plan, at: Size) -> Bool {
  proved require at < plan.schedules.size
  claim result == takes_one_more(plan.baseline, plan.schedules, at)

  schedule = plan.schedules[at]
  days_of(schedule).any(day => ministry_can_take(plan, at, schedule, day, 1))
}

// The lots that the one at `mover`, which ended up with this schedule, has made way for. A move
// doesn't count if as many cartons have since come back to the day that it cleared.
pub fn helped_by(moves: [Move], mover: Size, schedule: Schedule) -> List<Size> {
  claim if schedule.keeps_its_day() { result.is_empty() }

  if schedule.keeps_its_day() { return [] }
  standing = moves.filter(
    move => move.mover == mover
      and not schedule.deliveries.any(it => it.day == move.from and it.cartons >= move.cartons)
  )

  Set.of(standing.map(move => move.helped)).keys()
}
