// Searches for a good plan. It only proposes: Plan decides, so a slip here could make a
// recommendation smaller than it might be, but never unsafe. It's run on whatever offer is saved,
// so it mustn't panic or go on for ever.
//
// Every step takes the lots in the plan's own order, which precedence.stet has decided.
must only panic explicitly

import ../batch { Cartons, Day }
import ../plan { Obstacle, Plan, keeps_rules, less_is_safe }
import ../schedule { Pledge, Schedule, cartons_in }
import ../stockpile { Stockpile }
import ./periods { Periods }

part planner_proofs

// A lot that moves can leave room for one that has already had its turn. The search does come round
// again, but only after filling and making way, which may have spent that room. So the lots get a
// second turn first. Without it, some offers would get other deliveries.
const rounds = 2

// A lot is cut for room if, on any of its days, one more carton would waste nothing but wouldn't
// fit.
pub type Cut = for_room | for_waste

// The lot at `mover` has its delivery on the day `from` moved to the day `to`, which lets more of
// the lot at `helped` be used.
pub data Move { mover: Size, cartons: Cartons, from: Day, to: Day, helped: Size }

// A plan, and the moves by which its lots made way for others.
pub data Found { plan: Plan, moves: List<Move> = [] }

// Returns the most cartons that could be added to a schedule on this day, for the pledge at `at`.
// If some cartons are refused then so are any more, which is why a binary search works.
pub fn most_cartons(plan: Plan, at: Size, schedule: Schedule, day: Day) -> Cartons {
  proved require is_for(plan, at, schedule) and schedule.donor_can_add(day, 0)
  claim result <= schedule.cartons_left()
  claim every cartons: Cartons {
    if cartons > 0 and schedule.donor_can_add(day, cartons) {
      plan.accepts(at, schedule.with_more(day, cartons)) == (cartons <= result)
    }
  }

  var accepted: Cartons = 0, refused = Int(schedule.cartons_left()) + 1
  while refused - accepted > 1 {
    invariant accepted < refused <= schedule.cartons_left() + 1
    invariant accepted == 0 or plan.accepts(at, schedule.with_more(day, accepted))
    invariant refused > schedule.cartons_left()
      or not plan.accepts(at, schedule.with_more(day, refused))

    cartons = (accepted + refused) / 2
    if plan.obstacle(at, schedule.plus(day, cartons)) is none {
      accepted = cartons
    } else {
      refused = cartons
    }
  }

  prove every cartons: Cartons {
    if cartons > 0 and schedule.donor_can_add(day, cartons) {
      plan.accepts(at, schedule.with_more(day, cartons)) == (cartons <= accepted)
    }
  } by {
    if cartons <= accepted {
      takes_part(plan, at, schedule.with_more(day, cartons), schedule.with_more(day, accepted))
    } else {
      takes_part(plan, at, schedule.with_more(day, refused), schedule.with_more(day, cartons))
    }
  }

  accepted
}

// Where every search starts: as much of each lot as can come on its proposed day.
pub fn on_proposed_days(baseline: Stockpile, pledges: [Pledge]) -> Plan {
  require baseline.forecasts.all(forecast => forecast.gifts.is_empty())
  claim result.baseline == baseline and result.pledges() == pledges
  claim every schedule in result.schedules {
    schedule.deliveries.size <= 1 and schedule.keeps_its_day()
  }

  var plan = Plan.empty(baseline, pledges) else panic("the ministry's own stock fits")
  fill(edit plan)
  plan
}

// Takes as much more of each lot as it can, without asking for any new day.
pub fn fill(edit plan: Plan) {
  claim is_step(old plan, plan, [], no_splitting)
  claim is_full(plan) and only_gains(old plan, plan)

  for at in 0..plan.schedules.size {
    invariant every it in 0..at { not takes_one_more(plan.baseline, plan.schedules, it) }

    fuller = topped_up(plan, at, days_of(plan.schedules[at]))
    proof stay_full(plan, at, fuller)
    if fuller.cartons() > plan.schedules[at].cartons() { adopt(edit plan, at, fuller) }
  }
}

// Finds better days for a plan that's been filled on the donor's own. `days` are the ones to try,
// besides those that the donor named.
pub fn best_plan(start: Plan, days: [Day], limit: schedule.DeliveryLimit) -> Found {
  claim improves(start, result.plan, days, limit)
  claim terminates

  just_one = search(Found { plan: start }, days, 1)
  if limit == 1 { return just_one }
  up_to_two = no_worse_than(just_one, start, days, 2)
  if limit == 2 { return up_to_two }
  no_worse_than(up_to_two, start, days, limit)
}

// One lot's extra delivery can shut another lot out. If that does worse than a lower limit did, the
// search goes on from the lower limit's plan instead.
fn no_worse_than(lower: Found, start: Plan, days: [Day], limit: schedule.DeliveryLimit) -> Found {
  claim improves(start, result.plan, days, limit) or improves(lower.plan, result.plan, days, limit)
  claim sent(result.plan) >= sent(lower.plan)

  afresh = search(Found { plan: start }, days, limit)
  if cartons_sent(afresh.plan) >= cartons_sent(lower.plan) {
    afresh
  } else {
    search(lower, days, limit)
  }
}

fn cartons_sent(plan: Plan) -> Int {
  claim result == sent(plan)

  plan.schedules.sum(schedule => Int(schedule.cartons()))
}

// Changes a plan a step at a time, for as long as that adds cartons.
fn search(from: Found, days: [Day], limit: schedule.DeliveryLimit) -> Found {
  claim improves(from.plan, result.plan, days, limit)
  claim terminates

  // Each step can open a way for another, so they take turns until none adds a carton.
  var plan = copy from.plan, moves = copy from.moves
  loop {
    invariant is_step(from.plan, plan, days, limit)
    decreases kept_back(plan)

    go_back(edit plan)
    before = copy plan.schedules
    move_or_split_lots(edit plan, days, limit)
    moves += make_way(edit plan, days, :for_room)

    // A move for waste can use up need that a better date would have made more of, so it waits.
    if plan.schedules == before { moves += make_way(edit plan, days, :for_waste) }

    // This step is the slowest, and by going last it can only add to what the others find.
    if plan.schedules == before { redate_deliveries(edit plan, days) }
    if plan.schedules == before { return Found { plan, moves } }
  }
}

// A later move can make an earlier one needless. So a lot goes back to its proposed day if all that
// it's getting could now come then.
fn go_back(edit plan: Plan) {
  claim is_step(old plan, plan, [], no_splitting)
  claim is_settled(plan) and kept_back(plan) == kept_back(old plan)
  claim terminates

  while first_to_go_back(plan) is some(at) {
    decreases plan.schedules.count(schedule => not schedule.keeps_its_day())

    adopt(edit plan, at, plan.schedules[at].on_its_day())
  }
}

fn first_to_go_back(plan: Plan) -> Size? {
  claim if result is some(at) {
    at < plan.schedules.size and could_go_back(plan.baseline, plan.schedules, at)
  } else {
    is_settled(plan)
  }

  for at, schedule in plan.schedules {
    if not schedule.keeps_its_day() and plan.obstacle(at, schedule.on_its_day()) is none {
      return at
    }
  }

  none
}

// Moves or splits a lot's delivery wherever that lets more of it be used.
pub fn move_or_split_lots(edit plan: Plan, days: [Day], limit: schedule.DeliveryLimit) {
  claim is_step(old plan, plan, days, limit)
  claim is_full(plan) and only_gains(old plan, plan)
  claim terminates

  for _ in 0..rounds {
    invariant is_step(old plan, plan, days, limit)

    var has_changed = false
    for at in 0..plan.schedules.size {
      if better_schedule(plan, at, days, :move_or_split(limit)) is some(better) {
        adopt(edit plan, at, better)
        has_changed = true
      }
    }

    if not has_changed { break }
  }

  fill(edit plan)
}

// Gives one of a lot's deliveries another day, wherever that lets about 5% more of it be used.
pub fn redate_deliveries(edit plan: Plan, days: [Day]) {
  claim is_step(old plan, plan, days, no_splitting)
  claim is_full(plan) and only_gains(old plan, plan)
  claim terminates

  for at in 0..plan.schedules.size {
    invariant is_step(old plan, plan, days, no_splitting)

    // `move_or_split_lots` has tried every day for a lot that has just one.
    if plan.schedules[at].deliveries.size < 2 { continue }
    if better_schedule(plan, at, days, :redate_one) is some(better) { adopt(edit plan, at, better) }
  }

  fill(edit plan)
}

// Moves whole deliveries out of the way of the lots that have this kind of cut, until no move is
// worth making. That has to come, since each move adds cartons.
pub fn make_way(edit plan: Plan, days: [Day], kind: Cut) -> List<Move> {
  claim is_step(old plan, plan, days, no_splitting)
  claim if is_full(old plan) { is_full(plan) }
  claim only_gains(old plan, plan)
  claim terminates

  var moves = List<Move>()
  loop {
    invariant is_step(old plan, plan, days, no_splitting)
    decreases kept_back(plan)

    spec kept_before = kept_back(plan)
    moves_before = moves.size
    for at in 0..plan.schedules.size {
      invariant moves.size >= moves_before
        and kept_back(plan) <= kept_before - (moves.size - moves_before)
      invariant is_step(old plan, plan, days, no_splitting)

      while best_move(plan, at, days, kind) is some((move, moved)) {
        invariant is_step(old plan, plan, days, no_splitting)
        decreases kept_back(plan)

        carry_out(edit plan, move, moved)
        moves.push(move)
      }
    }

    if moves.size == moves_before { return moves }
  }
}

spec fn is_for(plan: Plan, at: Size, schedule: Schedule) -> Bool {
  at < plan.schedules.size and schedule.pledge == plan.schedules[at].pledge
}

pub spec fn sent(plan: Plan) -> Int {
  plan.schedules.sum(schedule => cartons_in(schedule.deliveries))
}

spec fn kept_back(plan: Plan) -> Int {
  claim result >= 0

  plan.schedules.sum(schedule => schedule.pledge.cartons - cartons_in(schedule.deliveries))
}

// A plan is only changed if that adds cartons.
spec fn only_gains(before: Plan, after: Plan) -> Bool {
  after.schedules == before.schedules or kept_back(after) < kept_back(before)
}

// What every step of the search promises. It's a plan for the same ministry and the same lots, in
// which no lot has fewer cartons, more deliveries than the limit, or a day that wasn't to be tried.
pub spec fn is_step(before: Plan, after: Plan, days: [Day], limit: Int) -> Bool {
  after.baseline == before.baseline
    and after.pledges() == before.pledges()
    and no_lot_loses(before, after)
    and keeps_to_limit(before, after, limit)
    and keeps_to_days(before, after, days)
}

// The limit for a step that gives no lot another delivery, unless it had none.
pub const no_splitting = 1

// What a whole search promises of the plan that it ends with.
pub spec fn improves(before: Plan, after: Plan, days: [Day], limit: Int) -> Bool {
  is_step(before, after, days, limit) and is_full(after) and is_settled(after)
}

pub spec fn no_lot_loses(before: Plan, after: Plan) -> Bool {
  after.schedules.size == before.schedules.size and every at in 0..before.schedules.size {
    cartons_in(after.schedules[at].deliveries) >= cartons_in(before.schedules[at].deliveries)
  }
}

// No lot gets more deliveries than it had, unless it's still within this limit.
pub spec fn keeps_to_limit(before: Plan, after: Plan, limit: Int) -> Bool {
  after.schedules.size == before.schedules.size and every at in 0..before.schedules.size {
    after.schedules[at].deliveries.size <= max(limit, before.schedules[at].deliveries.size)
  }
}

// No lot gets a new day, unless it's one of these or one that its pledge names.
pub spec fn keeps_to_days(before: Plan, after: Plan, days: [Day]) -> Bool {
  after.schedules.size == before.schedules.size and every at in 0..before.schedules.size {
    only_adds_tried_days(before.schedules[at], after.schedules[at], days)
  }
}

spec fn only_adds_tried_days(before: Schedule, after: Schedule, days: [Day]) -> Bool {
  after.pledge == before.pledge and every day: Day {
    if after.delivers_on(day) {
      before.delivers_on(day) or is_tried(before.pledge, days, day)
    }
  }
}

// No lot could send one more carton on any of its days.
pub spec fn is_full(plan: Plan) -> Bool {
  every at in 0..plan.schedules.size { not takes_one_more(plan.baseline, plan.schedules, at) }
}

// No lot is moved or split if all that it's getting could come on its proposed day.
pub spec fn is_settled(plan: Plan) -> Bool {
  every at in 0..plan.schedules.size { not could_go_back(plan.baseline, plan.schedules, at) }
}

spec fn could_go_back(baseline: Stockpile, schedules: [Schedule], at: Int) -> Bool {
  require 0 <= at < schedules.size

  (pledge, deliveries) = (schedules[at].pledge, schedules[at].deliveries)
  unmoved = Schedule.empty(pledge).with_more(pledge.proposed, cartons_in(deliveries))
  deliveries.any(delivery => delivery.day != pledge.proposed)
    and keeps_rules(baseline, schedules.with_item_at(at, unmoved))
}

pub spec fn takes_one_more(baseline: Stockpile, schedules: [Schedule], at: Int) -> Bool {
  opaque

  any day: Day { takes_one_on(baseline, schedules, at, day) }
}

spec fn takes_one_on(baseline: Stockpile, schedules: [Schedule], at: Int, day: Day) -> Bool {
  0 <= at < schedules.size
    and is_judged_on(schedules[at], day)
    and cartons_in(schedules[at].deliveries) < schedules[at].pledge.cartons
    and keeps_rules(baseline, schedules.with_item_at(at, schedules[at].with_more(day, 1)))
}

// The lots that the one at `mover`, which ended up with this schedule, has made way for. A move
// doesn't count if as many cartons have since come back to the day that it cleared.
pub fn helped_by(moves: [Move], mover: Size, schedule: Schedule) -> List<Size> {
  claim if schedule.keeps_its_day() { result.is_empty() }

  if schedule.keeps_its_day() { return [] }
  standing = moves.filter(
    move => move.mover == mover
      and not schedule.deliveries.any(it => it.day == move.from and it.cartons >= move.cartons)
  )

  Set.of(standing.map(move => move.helped)).keys()
}

// Why one more carton of this lot can't go with its last delivery. It's none if all are taken.
pub fn obstacle_to_more(plan: Plan, at: Size) -> Obstacle? {
  proved require at < plan.schedules.size
  claim if is_full(plan) { (result is none) == (plan.schedules[at].cartons_left() == 0) }

  schedule = plan.schedules[at]
  if schedule.cartons_left() == 0 { return none }
  plan.obstacle(at, schedule.plus(try days_of(schedule).last(), 1))
}

// Whether this lot could send one more carton on any of its days.
pub fn would_take_more(plan: Plan, at: Size) -> Bool {
  proved require at < plan.schedules.size
  claim result == takes_one_more(plan.baseline, plan.schedules, at)

  schedule = plan.schedules[at]
  days_of(schedule).any(day => ministry_can_take(plan, at, schedule, day, 1))
}

spec fn is_judged_on(schedule: Schedule, day: Int) -> Bool {
  if schedule.deliveries.is_empty() {
    day == schedule.pledge.proposed
  } else {
    schedule.delivers_on(day)
  }
}

fn days_of(schedule: Schedule) -> List<Day> {
  claim result.size > 0

  claim every day: Day { result.has(day) == is_judged_on(schedule, day) }

  if schedule.deliveries.is_empty() { return [schedule.pledge.proposed] }
  schedule.deliveries.map(delivery => delivery.day)
}

fn ministry_can_take(plan: Plan, at: Size, schedule: Schedule, day: Day, cartons: Int) -> Bool {
  proved require is_for(plan, at, schedule) and schedule.donor_can_add(day, 0) and cartons > 0

  cartons <= schedule.cartons_left() and plan.obstacle(at, schedule.plus(day, cartons)) is none
}

fn adopt(edit plan: Plan, at: Size, schedule: Schedule) {
  proved require plan.accepts(at, schedule)
  claim plan.baseline == old plan.baseline and plan.pledges() == (old plan).pledges()
  claim plan.schedules == (old plan.schedules).with_item_at(at, schedule)

  plan.adopt(at, schedule) catch _ { ruled_out("the plan has said that it would take this") }
}

// Every call of this has to be proved never to happen.
fn ruled_out(why: Str) -> never {
  proved require false

  panic("{why}")
}

// A lot's schedule, with as many more cartons as would go on each of these days in turn.
fn topped_up(plan: Plan, at: Size, days: [Day]) -> Schedule {
  proved require at < plan.schedules.size
  proved require every day: Day { days.has(day) == is_judged_on(plan.schedules[at], day) }
  spec current = plan.schedules[at]
  claim plan.accepts(at, result) and is_top_up(current, result)
  claim not takes_one_more(plan.baseline, plan.schedules.with_item_at(at, result), at)
  claim (result != current) == takes_one_more(plan.baseline, plan.schedules, at)

  proof plan.is_sound()
  var schedule = copy plan.schedules[at]
  for done, day in days {
    invariant plan.accepts(at, schedule) and is_top_up(current, schedule)
    invariant schedule == current or takes_one_more(plan.baseline, plan.schedules, at)
    invariant every other in days[..done] {
      not takes_one_on(plan.baseline, plan.schedules.with_item_at(at, schedule), at, other)
    }

    if ministry_can_take(plan, at, schedule, day, 1) {
      cartons = most_cartons(plan, at, schedule, day)
      prove schedule != current or takes_one_on(plan.baseline, plan.schedules, at, day)
      proof tops_up(plan, at, schedule, day, cartons)
      schedule = schedule.plus(day, cartons)
    }
  }

  schedule
}

// Whether `fuller` has the same days, and is the same schedule unless it has more cartons.
spec fn is_top_up(schedule: Schedule, fuller: Schedule) -> Bool {
  schedule.is_part_of(fuller)
    and (every day: Day { is_judged_on(fuller, day) == is_judged_on(schedule, day) })
    and fuller.deliveries.size <= max(1, schedule.deliveries.size)
    and (fuller == schedule or cartons_in(fuller.deliveries) > cartons_in(schedule.deliveries))
}

// The two ways to look for better days for one lot.
type Change = move_or_split(limit: schedule.DeliveryLimit) | redate_one

// The lot's schedule after this kind of change, if one is worth making. It's looked for on the
// condensed plan, and turned back into days.
fn better_schedule(plan: Plan, at: Size, days: [Day], change: Change) -> Schedule? {
  proved require at < plan.schedules.size
  claim if result is some(better) {
    sends_more(plan, at, better, change) and only_adds_tried_days(plan.schedules[at], better, days)
  }

  current = plan.schedules[at]
  if current.cartons_left() == 0 { return none }

  periods = Periods(plan, days)
  condensed = periods.condense(plan)
  start = condensed.schedules[at]
  proof periods.same_cartons(start, current)
  choices = days_to_try(current, days).map(day => periods.number(day))
  best = try match change {
    :move_or_split(limit) => moved_or_split(condensed, at, choices, limit)
    :redate_one => with_one_redated(condensed, at, choices)
  }

  better = periods.expand_schedule(best, current.pledge)
  proof periods.same_verdict(condensed, plan, at, best, better)
  proof same_days(periods, start, current, best, better, choices, days)
  better
}

// Whether the plan would take more of a lot this way, in no more deliveries than the change allows.
spec fn sends_more(plan: Plan, at: Size, better: Schedule, change: Change) -> Bool {
  plan.accepts(at, better)
    and cartons_in(better.deliveries) > cartons_in(plan.schedules[at].deliveries)
    and better.deliveries.size <= match change {
      :move_or_split(limit) => max(limit, plan.schedules[at].deliveries.size)
      :redate_one => plan.schedules[at].deliveries.size
    }
}

// Whether `after` is only delivered on the days of `before`, or on some of these.
spec fn only_adds(before: Schedule, after: Schedule, days: [Day]) -> Bool {
  every day: Day {
    if after.delivers_on(day) { before.delivers_on(day) or days.has(day) }
  }
}

// Tries both adding deliveries to the ones that the lot has, and starting it afresh.
fn moved_or_split(plan: Plan, at: Size, days: [Day], limit: schedule.DeliveryLimit) -> Schedule? {
  proved require at < plan.schedules.size
  proved require every day in days { plan.schedules[at].donor_can_add(day, 0) }
  claim if result is some(better) {
    sends_more(plan, at, better, :move_or_split(limit))
      and only_adds(plan.schedules[at], better, days)
  }

  current = plan.schedules[at]
  extended = extend(plan, at, current, days, limit)
  afresh = extend(plan, at, Schedule.empty(current.pledge), days, limit)
  is_simpler =
    afresh.cartons() >= extended.cartons() and afresh.deliveries.size < extended.deliveries.size
  best = if is_simpler or afresh.cartons() >= worth_a_change(extended) { afresh } else { extended }
  if best.cartons() > current.cartons() { best } else { none }
}

// Tries each of these days in place of each of the lot's own. In a tie, the first of them stands.
fn with_one_redated(plan: Plan, at: Size, days: [Day]) -> Schedule? {
  proved require at < plan.schedules.size
  proved require every day in days { plan.schedules[at].donor_can_add(day, 0) }
  claim if result is some(better) { is_redated(plan, at, better, days) }

  current = plan.schedules[at]
  var best: Schedule? = none, needed = worth_a_change(current)
  for to in days {
    invariant needed > cartons_in(current.deliveries)
    invariant if best is some(found) { is_redated(plan, at, found, days) }

    for delivery in current.deliveries {
      invariant needed > cartons_in(current.deliveries)

      if delivery.day == to { continue }
      better = filled_afresh(plan, at, current.moved(delivery.day, to), needed) else continue
      (best, needed) = (better, better.cartons() + 1)
    }
  }

  best
}

spec fn is_redated(plan: Plan, at: Size, better: Schedule, days: [Day]) -> Bool {
  sends_more(plan, at, better, :redate_one) and only_adds(plan.schedules[at], better, days)
}

// Empties a schedule, and fills its days again from the earliest on. It's none unless that comes to
// as many cartons as are needed.
fn filled_afresh(plan: Plan, at: Size, dated: Schedule, needed: Int) -> Schedule? {
  proved require is_for(plan, at, dated) and needed > 0
  claim if result is some(filled) {
    plan.accepts(at, filled)
      and cartons_in(filled.deliveries) >= needed
      and filled.deliveries.size <= dated.deliveries.size
      and only_adds(dated, filled, [])
  }

  if needed > dated.pledge.cartons { return none }

  var schedule = Schedule.empty(dated.pledge)
  for done, delivery in dated.deliveries {
    invariant schedule.pledge == dated.pledge and schedule.deliveries.size <= done
    invariant cartons_in(schedule.deliveries) == 0 or plan.accepts(at, schedule)

    // Most fall short, and one try often shows it: a later day may have room, but can't cure waste.
    missing = needed - schedule.cartons()
    if missing > 0 and plan.obstacle(at, schedule.plus(delivery.day, missing)) is some(obstacle) {
      if obstacle is not :no_room(_, _) or done == dated.deliveries.size - 1 { return none }
    }

    schedule = schedule.plus(delivery.day, most_cartons(plan, at, schedule, delivery.day))
  }

  if schedule.cartons() >= needed { schedule } else { none }
}

// The days that the donor could make, with the nearest to the one that they proposed first.
fn days_to_try(schedule: Schedule, days: [Day]) -> List<Day> {
  claim every day in result { is_tried(schedule.pledge, days, day) }

  pledge = schedule.pledge
  Set.of([pledge.proposed, pledge.earliest] + days)
    .keys()
    .filter(day => pledge.earliest <= day <= min(pledge.latest, pledge.expires))
    .sorted_by(day => (day - pledge.proposed).abs())
}

spec fn is_tried(pledge: Pledge, days: [Day], day: Int) -> Bool {
  pledge.earliest <= day <= pledge.latest
    and (day == pledge.proposed or day == pledge.earliest or days.any(it => it == day))
}

// Adds the best delivery that's left, again and again, until the limit or until none is worth it.
fn extend(
  plan: Plan,
  at: Size,
  start: Schedule,
  days: [Day],
  limit: schedule.DeliveryLimit,
) -> Schedule {
  proved require is_for(plan, at, start)
  proved require every day in days { start.donor_can_add(day, 0) }
  claim result.deliveries.size <= max(limit, start.deliveries.size)
  claim result == start or plan.accepts(at, result)
  claim only_adds(start, result, days)

  var schedule = copy start
  while schedule.deliveries.size < limit and schedule.cartons_left() > 0 {
    decreases schedule.pledge.cartons - cartons_in(schedule.deliveries)

    schedule = with_one_more_delivery(plan, at, schedule, days) else break
  }

  schedule
}

// Adds cartons on whichever of these days takes most, if that's worth it. In a tie, the first
// stands.
fn with_one_more_delivery(plan: Plan, at: Size, schedule: Schedule, days: [Day]) -> Schedule? {
  proved require is_for(plan, at, schedule)
  proved require every day in days { schedule.donor_can_add(day, 0) }
  claim if result is some(longer) {
    plan.accepts(at, longer)
      and longer.pledge == schedule.pledge
      and cartons_in(longer.deliveries) > cartons_in(schedule.deliveries)
      and longer.deliveries.size <= schedule.deliveries.size + 1
      and only_adds(schedule, longer, days)
  }

  var best: Schedule? = none, needed = worth_a_change(schedule) - schedule.cartons()
  for day in days {
    if not ministry_can_take(plan, at, schedule, day, needed) { continue }
    cartons = most_cartons(plan, at, schedule, day)
    (best, needed) = (schedule.plus(day, cartons), cartons + 1)
  }

  best
}

// Another day or another truck is a nuisance, so it has to bring a twentieth more cartons than this
// schedule has, or else all the rest.
fn worth_a_change(schedule: Schedule) -> Int {
  schedule.cartons() + max(1, min(schedule.cartons() / 20, schedule.cartons_left()))
}

// The move that adds most to the lot at `at`, if it has this kind of cut and any is worth it. It
// comes with the moved lot's new schedule.
fn best_move(plan: Plan, at: Size, days: [Day], kind: Cut) -> (Move, Schedule)? {
  proved require at < plan.schedules.size

  // What's found on the condensed plan is true of the daily one.
  claim if result is some((move, moved)) { helps(plan, move, moved) }
  claim if result is some((move, moved)) {
    only_adds_tried_days(plan.schedules[move.mover], moved, days)
  }

  if cut_of(plan, at) != kind { return none }

  periods = Periods(plan, days)
  condensed = periods.condense(plan)
  cut = condensed.schedules[at]
  var best: (Move, Schedule)? = none, needed = worth_a_change(cut)
  in_the_way = deliveries_in_the_way(condensed, at, needed)
  for move in moves_to_try(plan, at, days) {
    invariant needed > cartons_in(cut.deliveries)
    invariant if best is some((found, its_schedule)) {
      helps(plan, found, its_schedule)
        and only_adds_tried_days(plan.schedules[found.mover], its_schedule, days)
    }

    if needed > cut.pledge.cartons { break }
    if not in_the_way.has((move.mover, periods.number(move.from))) { continue }

    var trial = copy condensed
    moved = plan.schedules[move.mover].moved(move.from, move.to)
    trial.adopt(move.mover, periods.condense_schedule(moved)) catch _ { continue }
    if not might_reach(trial, at, needed) { continue }
    cartons = fullest(trial, at).cartons()
    if cartons >= needed {
      proof same_room(periods, condensed, plan, trial, move, moved)
      (best, needed) = ((move, moved), cartons + 1)
    }
  }

  best
}

// Whether the plan would take a moved lot's schedule, and then more of the lot that it's moved for.
spec fn helps(plan: Plan, move: Move, moved: Schedule) -> Bool {
  plan.accepts(move.mover, moved)
    and move.helped != move.mover
    and cartons_in(moved.deliveries) == cartons_in(plan.schedules[move.mover].deliveries)
    and moved.deliveries.size <= plan.schedules[move.mover].deliveries.size
    and takes_one_more(plan.baseline, plan.schedules.with_item_at(move.mover, moved), move.helped)
}

// It's none for a lot that's all to be sent.
fn cut_of(plan: Plan, at: Size) -> Cut? {
  proved require at < plan.schedules.size

  schedule = plan.schedules[at]
  if schedule.cartons_left() == 0 { return none }
  lacks_room =
    days_of(schedule).any(day => plan.obstacle(at, schedule.plus(day, 1)) is some(:no_room(_, _)))
  if lacks_room { :for_room } else { :for_waste }
}

// Every move of another lot's delivery, with those that end nearest its proposed day first.
fn moves_to_try(plan: Plan, helped: Size, days: [Day]) -> List<Move> {
  claim every move in result {
    move.helped == helped
      and move.mover != helped
      and move.mover < plan.schedules.size
      and is_tried(plan.schedules[move.mover].pledge, days, move.to)
  }

  var moves = List<Move>()
  for mover, schedule in plan.schedules {
    if mover == helped { continue }
    for to in days_to_try(schedule, days) {
      for delivery in schedule.deliveries {
        if delivery.day != to {
          moves.push(Move { mover, cartons: delivery.cartons, from: delivery.day, to, helped })
        }
      }
    }
  }

  moves.sorted_by(move => (move.to - plan.schedules[move.mover].pledge.proposed).abs())
}

// The lot and day of each delivery that might be keeping the lot at `at` from this many cartons.
// Moving a delivery can't free more room or need than leaving it out would, so no other is worth
// moving.
fn deliveries_in_the_way(plan: Plan, at: Size, cartons: Int) -> Set<(Size, Day)> {
  proved require at < plan.schedules.size
  proved require cartons > cartons_in(plan.schedules[at].deliveries)

  var found = Set<(Size, Day)>()
  for other, schedule in plan.schedules {
    if other == at { continue }
    for delivery in schedule.deliveries {
      var trial = copy plan
      fewer = schedule.without(delivery.day)
      proof plan.is_sound()
      proof takes_part(plan, other, fewer, schedule)
      adopt(edit trial, other, fewer)
      if might_reach(trial, at, cartons) { found.add((other, delivery.day)) }
    }
  }

  found
}

// A quick test that most moves fail: to come to this many cartons, a lot needs at least one of its
// days to take an even share of the extra ones.
fn might_reach(plan: Plan, at: Size, cartons: Int) -> Bool {
  proved require at < plan.schedules.size
  proved require cartons > cartons_in(plan.schedules[at].deliveries)

  schedule = plan.schedules[at]
  days = days_of(schedule)
  share = (cartons - schedule.cartons()).ceil_div(days.size)
  days.any(day => ministry_can_take(plan, at, schedule, day, share))
}

// The most that a lot can be topped up on the days that it has. Each gets a turn at going first,
// since an early carton can keep bulkier stock on the shelf, and so cost several later ones.
fn fullest(plan: Plan, at: Size) -> Schedule {
  proved require at < plan.schedules.size
  claim cartons_in(result.deliveries) >= cartons_in(plan.schedules[at].deliveries)
  claim plan.accepts(at, result) and is_top_up(plan.schedules[at], result)
  claim (result != plan.schedules[at]) == takes_one_more(plan.baseline, plan.schedules, at)

  proof plan.is_sound()
  days = days_of(plan.schedules[at])
  var best = copy plan.schedules[at]
  for first in days {
    schedule = topped_up(plan, at, [first] + days.filter(day => day != first))
    if schedule.cartons() > best.cartons() { best = schedule }
  }

  best
}

// The lot that a move is for gets the first call on what it frees, and the others get the rest.
fn carry_out(edit plan: Plan, move: Move, moved: Schedule) {
  proved require helps(plan, move, moved)
  claim is_step(old plan, plan, days_of(moved), no_splitting)
  claim is_full(plan) and kept_back(plan) < kept_back(old plan)
  claim every at, schedule in plan.schedules {
    only_adds_tried_days(
      if at == move.mover { moved } else { (old plan).schedules[at] },
      schedule,
      [],
    )
  }

  adopt(edit plan, move.mover, moved)
  fuller = fullest(plan, move.helped)
  if fuller.cartons() == plan.schedules[move.helped].cartons() {
    ruled_out("the move added cartons when it was tried")
  }

  adopt(edit plan, move.helped, fuller)
  fill(edit plan)
}
