// Moving one lot's delivery so that more of another lot can be used.
must only panic explicitly

import ../batch { Cartons, Day }
import ../plan { Plan, keeps_rules }
import ../schedule { Schedule, cartons_in }
import ./filling {
  days_of, fill, is_full, is_judged_on, is_top_up, ministry_can_take, takes_one_more, takes_one_on,
  takes_part, topped_up,
}
import ./periods { Periods }
import ./steps {
  adopt, days_to_try, is_step, is_tried, kept_back, no_splitting, only_adds_tried_days, only_gains,
  ruled_out, worth_a_change,
}

// A lot is cut for room if, on any of its days, one more carton would waste nothing but wouldn't
// fit.
internal type Cut = for_room | for_waste

// The lot at `mover` has its delivery on the day `from` moved to the day `to`, which lets more of
// the lot at `helped` be used.
pub data Move { mover: Size, cartons: Cartons, from: Day, to: Day, helped: Size }

// Moves whole deliveries out of the way of the lots that have this kind of cut, until no move is
// worth making. That has to come, since each move adds cartons.
internal fn make_way(edit plan: Plan, days: [Day], kind: Cut) -> List<Move> {
  claim is_step(old plan, plan, days, no_splitting)
  claim if is_full(old plan) { is_full(plan) }
  claim only_gains(old plan, plan)
  claim terminates

  var moves = List<Move>()
  loop {
    invariant is_step(old plan, plan, days, no_splitting)
    decreases kept_back(plan)

    spec kept_before = kept_back(plan)
    moves_before = moves.size
    for at in 0..plan.schedules.size {
      invariant moves.size >= moves_before
        and kept_back(plan) <= kept_before - (moves.size - moves_before)
      invariant is_step(old plan, plan, days, no_splitting)

      while best_move(plan, at, days, kind) is some((move, moved)) {
        invariant is_step(old plan, plan, days, no_splitting)
        decreases kept_back(plan)

        carry_out(edit plan, move, moved)
        moves.push(move)
      }
    }

    if moves.size == moves_before { return moves }
  }
}

// The move that adds most to the lot at `at`, if it has this kind of cut and any is worth it. It
// comes with the moved lot's new schedule.
fn best_move(plan: Plan, at: Size, days: [Day], kind: Cut) -> (Move, Schedule)? {
  proved require at < plan.schedules.size

  // What's found on the condensed plan is true of the daily one.
  claim if result is some((move, moved)) { helps(plan, move, moved) }
  claim if result is some((move, moved)) {
    only_adds_tried_days(plan.schedules[move.mover], moved, days)
  }

  if cut_of(plan, at) != kind { return none }

  periods = Periods(plan, days)
  condensed = periods.condense(plan)
  cut = condensed.schedules[at]
  var best: (Move, Schedule)? = none, needed = worth_a_change(cut)
  in_the_way = deliveries_in_the_way(condensed, at, needed)
  for move in moves_to_try(plan, at, days) {
    invariant needed > cartons_in(cut.deliveries)
    invariant if best is some((found, its_schedule)) {
      helps(plan, found, its_schedule)
        and only_adds_tried_days(plan.schedules[found.mover], its_schedule, days)
    }

    if needed > cut.pledge.cartons { break }
    if not in_the_way.has((move.mover, periods.number(move.from))) { continue }

    var trial = copy condensed
    moved = plan.schedules[move.mover].moved(move.from, move.to)
    trial.adopt(move.mover, periods.condense_schedule(moved)) catch _ { continue }
    if not might_reach(trial, at, needed) { continue }
    cartons = fullest(trial, at).cartons()
    if cartons >= needed {
      proof same_room(periods, condensed, plan, trial, move, moved)
      (best, needed) = ((move, moved), cartons + 1)
    }
  }

  best
}

// Whether the plan would take a moved lot's schedule, and then more of the lot that it's moved for.
spec fn helps(plan: Plan, move: Move, moved: Schedule) -> Bool {
  plan.accepts(move.mover, moved)
    and move.helped != move.mover
    and cartons_in(moved.deliveries) == cartons_in(plan.schedules[move.mover].deliveries)
    and moved.deliveries.size <= plan.schedules[move.mover].deliveries.size
    and takes_one_more(plan.baseline, plan.schedules.with_item_at(move.mover, moved), move.helped)
}

// It's none for a lot that's all to be sent.
fn cut_of(plan: Plan, at: Size) -> Cut? {
  proved require at < plan.schedules.size

  schedule = plan.schedules[at]
  if schedule.cartons_left() == 0 { return none }
  lacks_room =
    days_of(schedule).any(day => plan.obstacle(at, schedule.plus(day, 1)) is some(:no_room(_, _)))
  if lacks_room { :for_room } else { :for_waste }
}

// Every move of another lot's delivery, with those that end nearest its proposed day first.
fn moves_to_try(plan: Plan, helped: Size, days: [Day]) -> List<Move> {
  claim every move in result {
    move.helped == helped
      and move.mover != helped
      and move.mover < plan.schedules.size
      and is_tried(plan.schedules[move.mover].pledge, days, move.to)
  }

  var moves = List<Move>()
  for mover, schedule in plan.schedules {
    if mover == helped { continue }
    for to in days_to_try(schedule, days) {
      for delivery in schedule.deliveries {
        if delivery.day != to {
          moves.push(Move { mover, cartons: delivery.cartons, from: delivery.day, to, helped })
        }
      }
    }
  }

  moves.sorted_by(move => (move.to - plan.schedules[move.mover].pledge.proposed).abs())
}

// The lot and day of each delivery that might be keeping the lot at `at` from this many cartons.
// Moving a delivery can't free more room or need than leaving it out would, so no other is worth
// moving.
fn deliveries_in_the_way(plan: Plan, at: Size, cartons: Int) -> Set<(Size, Day)> {
  proved require at < plan.schedules.size
  proved require cartons > cartons_in(plan.schedules[at].deliveries)

  var found = Set<(Size, Day)>()
  for other, schedule in plan.schedules {
    if other == at { continue }
    for delivery in schedule.deliveries {
      var trial = copy plan
      fewer = schedule.without(delivery.day)
      proof plan.is_sound()
      proof takes_part(plan, other, fewer, schedule)
      adopt(edit trial, other, fewer)
      if might_reach(trial, at, cartons) { found.add((other, delivery.day)) }
    }
  }

  found
}

// A quick test that most moves fail: to come to this many cartons, a lot needs at least one of its
// days to take an even share of the extra ones.
fn might_reach(plan: Plan, at: Size, cartons: Int) -> Bool {
  proved require at < plan.schedules.size
  proved require cartons > cartons_in(plan.schedules[at].deliveries)

  schedule = plan.schedules[at]
  days = days_of(schedule)
  share = (cartons - schedule.cartons()).ceil_div(days.size)
  days.any(day => ministry_can_take(plan, at, schedule, day, share))
}

// The most that a lot can be topped up on the days that it has. Each gets a turn at going first,
// since an early carton can keep bulkier stock on the shelf, and so cost several later ones.
fn fullest(plan: Plan, at: Size) -> Schedule {
  proved require at < plan.schedules.size
  claim cartons_in(result.deliveries) >= cartons_in(plan.schedules[at].deliveries)
  claim plan.accepts(at, result) and is_top_up(plan.schedules[at], result)
  claim (result != plan.schedules[at]) == takes_one_more(plan.baseline, plan.schedules, at)

  proof plan.is_sound()
  days = days_of(plan.schedules[at])
  var best = copy plan.schedules[at]
  for first in days {
    schedule = topped_up(plan, at, [first] + days.filter(day => day != first))
    if schedule.cartons() > best.cartons() { best = schedule }
  }

  best
}

// The lot that a move is for gets the first call on what it frees, and the others get the rest.
fn carry_out(edit plan: Plan, move: Move, moved: Schedule) {
  proved require helps(plan, move, moved)
  claim is_step(old plan, plan, days_of(moved), no_splitting)
  claim is_full(plan) and kept_back(plan) < kept_back(old plan)
  claim every at, schedule in plan.schedules {
    only_adds_tried_days(
      if at == move.mover { moved } else { (old plan).schedules[at] },
      schedule,
      [],
    )
  }

  adopt(edit plan, move.mover, moved)
  fuller = fullest(plan, move.helped)
  if fuller.cartons() == plan.schedules[move.helped].cartons() {
    ruled_out("the move added cartons when it was tried")
  }

  adopt(edit plan, move.helped, fuller)
  fill(edit plan)
}

// Room or need that a move frees in the condensed plan is there in the daily one too.
proof fn same_room(
  periods: Periods,
  short: Plan,
  daily: Plan,
  trial: Plan,
  move: Move,
  moved: Schedule,
) {
  require periods.plan_stands_for(short, daily) and move.mover < daily.schedules.size
  require trial.baseline == short.baseline

  spec after = daily.schedules.with_item_at(move.mover, moved)

  require periods.schedules_stand_for(trial.schedules, after)
  require takes_one_more(trial.baseline, trial.schedules, move.helped)

  claim keeps_rules(daily.baseline, after) and takes_one_more(daily.baseline, after, move.helped)

  at = move.helped
  trial.is_sound()

  // The move keeps the rules, and so does one more carton on the first day of the same period.
  periods.same_rules(trial.baseline, daily.baseline, trial.schedules, after)
  prove every period: Day {
    if takes_one_on(trial.baseline, trial.schedules, at, period) {
      takes_one_more(daily.baseline, after, at)
    }
  } by {
    prove is_judged_on(after[at], periods.first_day(period))
    day = Day(periods.first_day(period))
    (short_more, more) = (trial.schedules[at].with_more(period, 1), after[at].with_more(day, 1))
    periods.same_addition(trial.schedules[at], after[at], period, day, 1)
    periods.same_rules(
      trial.baseline,
      daily.baseline,
      trial.schedules.with_item_at(at, short_more),
      after.with_item_at(at, more),
    )
    prove takes_one_on(daily.baseline, after, at, day)
  }
}
