// Searches for a good plan. It only proposes: Plan decides, so a slip here could make a
// recommendation smaller than it might be, but never unsafe.
import ./batch { Cartons, Day }
import ./plan { Obstacle, Plan }
import ./schedule { Schedule }

// Moving one lot can make room for another, so they're gone through more than once.
const rounds = 2

// How many deliveries the donor is willing to make of one lot.
pub type DeliveryLimit = Int where 1 <= it <= 3

// Returns the most cartons that could be added to a schedule on this day, for the pledge at `at`.
// If some cartons are refused then so are any more, which is why a binary search works.
pub fn most_cartons(plan: Plan, at: Size, schedule: Schedule, day: Day) -> Cartons {
  var accepted: Cartons = 0, refused = Int(schedule.cartons_left()) + 1
  while refused - accepted > 1 {
    cartons = (accepted + refused) / 2
    if plan.obstacle(at, schedule.plus(day, cartons)) is none {
      accepted = cartons
    } else {
      refused = cartons
    }
  }

  accepted
}

// Takes as much more of each lot as it can, without asking for any new day.
pub fn fill(edit plan: Plan) {
  claim plan.baseline == old plan.baseline and plan.pledges() == (old plan).pledges()

  for at in by_expiry(plan) {
    for day in days_of(plan.schedules[at]) {
      schedule = copy plan.schedules[at]
      if can_add(plan, at, schedule, day, 1) {
        adopt(edit plan, at, schedule.plus(day, most_cartons(plan, at, schedule, day)))
      }
    }
  }
}

// Moves or splits a lot's delivery wherever that lets more of it be used. `days` are the ones to
// try, besides those that the donor named. No lot ends up with fewer cartons than it had.
pub fn improve_days(edit plan: Plan, days: [Day], limit: DeliveryLimit) {
  claim plan.baseline == old plan.baseline and plan.pledges() == (old plan).pledges()

  for _ in 0..rounds {
    var has_changed = false
    for at in by_expiry(plan) {
      if better_schedule(plan, at, days, limit) is some(better) {
        adopt(edit plan, at, better)
        has_changed = true
      }
    }

    if not has_changed { break }
  }

  fill(edit plan)
}

// Why one more carton of this lot can't go with its last delivery. It's none if all are taken.
pub fn limit_of(plan: Plan, at: Size) -> Obstacle? {
  schedule = plan.schedules[at]
  if schedule.cartons_left() == 0 { return none }
  plan.obstacle(at, schedule.plus(try days_of(schedule).last(), 1))
}

// The lots that expire first get the first call on the need and the space.
fn by_expiry(plan: Plan) -> List<Size> {
  List
    .filled_by(plan.schedules.size, at => Size(at))
    .sorted_by(at => plan.schedules[at].pledge.expires)
}

fn days_of(schedule: Schedule) -> List<Day> {
  if schedule.deliveries.is_empty() { return [schedule.pledge.proposed] }
  schedule.deliveries.map(delivery => delivery.day)
}

fn can_add(plan: Plan, at: Size, schedule: Schedule, day: Day, cartons: Int) -> Bool {
  cartons <= schedule.cartons_left() and plan.obstacle(at, schedule.plus(day, cartons)) is none
}

fn adopt(edit plan: Plan, at: Size, schedule: Schedule) {
  claim plan.baseline == old plan.baseline and plan.pledges() == (old plan).pledges()

  plan.adopt(at, schedule) catch _ { panic("the plan has just said that it would take this") }
}

// Tries both adding deliveries to the ones that the lot has, and starting it afresh.
fn better_schedule(plan: Plan, at: Size, days: [Day], limit: DeliveryLimit) -> Schedule? {
  current = plan.schedules[at]
  if current.cartons_left() == 0 { return none }

  choices = days_to_try(current, days)
  extended = extend(plan, at, current, choices, limit)
  afresh = extend(plan, at, Schedule.empty(current.pledge), choices, limit)
  is_simpler =
    afresh.cartons() >= extended.cartons() and afresh.deliveries.size < extended.deliveries.size
  best = if is_simpler or afresh.cartons() >= worth_a_change(extended) { afresh } else { extended }
  if best.cartons() > current.cartons() { best } else { none }
}

// The days that the donor could make, with the nearest to the one that they proposed first.
fn days_to_try(schedule: Schedule, days: [Day]) -> List<Day> {
  pledge = schedule.pledge
  Set.of([pledge.proposed, pledge.earliest] + days)
    .keys()
    .filter(day => pledge.earliest <= day <= min(pledge.latest, pledge.expires))
    .sorted_by(day => (day - pledge.proposed).abs())
}

// Adds the best delivery that's left, again and again, until the limit or until none is worth it.
fn extend(plan: Plan, at: Size, start: Schedule, days: [Day], limit: DeliveryLimit) -> Schedule {
  var schedule = copy start
  while schedule.deliveries.size < limit and schedule.cartons_left() > 0 {
    schedule = with_best_delivery(plan, at, schedule, days) else break
  }

  schedule
}

fn with_best_delivery(plan: Plan, at: Size, schedule: Schedule, days: [Day]) -> Schedule? {
  var best: Schedule? = none, needed = worth_a_change(schedule) - schedule.cartons()
  for day in days {
    if not can_add(plan, at, schedule, day, needed) { continue }
    cartons = most_cartons(plan, at, schedule, day)
    (best, needed) = (schedule.plus(day, cartons), cartons + 1)
  }

  best
}

// Another day or another truck is a nuisance, so it has to bring a twentieth more cartons than this
// schedule has, or else all the rest.
fn worth_a_change(schedule: Schedule) -> Int {
  schedule.cartons() + max(1, min(schedule.cartons() / 20, schedule.cartons_left()))
}
