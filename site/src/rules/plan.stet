// A recommendation. Nothing outside this file can make or change one, so the claims on Plan hold
// for whatever the planner comes up with.
import ./batch { Batch, Day }
import ./catalog { Store, Supply }
import ./forecast { Forecast, batches_of }
import ./formula
import ./gain
import ./queue
import ./schedule { Pledge, Schedule }
import ./stockpile { Stockpile }

part plan_proofs

// `baseline` is the stockpile with no donation, at whichever use the plan is for. `outcome` is the
// same with these deliveries.
pub type Plan {
  pub readonly baseline: Stockpile,
  pub readonly schedules: List<Schedule>,
  pub readonly outcome: Stockpile,
}
  claim @outcome.days == @baseline.days and @outcome.capacities == @baseline.capacities
  claim every supply: Supply {
    follows(@baseline, @schedules, supply, @outcome.forecast(supply))
  }
  // No store is over its capacity on any day.
  claim fits(@outcome.forecasts, @baseline)
  // Every donated unit is used, and none pushes the ministry's own stock into waste.
  claim every supply: Supply {
    wastes_nothing(@baseline.forecast(supply), @outcome.forecast(supply))
  }

spec fn follows(
  baseline: Stockpile,
  schedules: [Schedule],
  supply: Supply,
  after: Forecast,
) -> Bool {
  before = baseline.forecast(supply)
  before.gifts.is_empty()
    and after.stock == before.stock
    and after.needed == before.needed
    and after.gifts == schedule.brought_by(schedules, supply)
}

spec fn fits(forecasts: [Forecast], baseline: Stockpile) -> Bool {
  every store: Store {
    every day in 0..baseline.days {
      stockpile.liters_held(forecasts, store, day) <= baseline.capacity(store)
    }
  }
}

spec fn wastes_nothing(before: Forecast, after: Forecast) -> Bool {
  (every track in after.tracks { not track.batch.is_donated() or track.unused == 0 })
    and gain.lost(after.tracks, :own_stock) == gain.lost(before.tracks, :own_stock)
}

// The same two rules by formula, for schedules that haven't been played.
pub spec fn keeps_rules(baseline: Stockpile, schedules: [Schedule]) -> Bool {
  opaque

  (every supply: Supply { would_waste_nothing(baseline, schedules, supply) })
    and every store: Store {
      every day in 0..baseline.days {
        liters_with(baseline, schedules, store, day) <= baseline.capacity(store)
      }
    }
}

pub spec fn would_waste_nothing(
  baseline: Stockpile,
  schedules: [Schedule],
  supply: Supply,
) -> Bool {
  (batches, needed) = (queue_of(baseline, schedules, supply), baseline.forecast(supply).needed)
  gain.lost_from(batches, needed, :expired_gift) == 0
    and gain.lost_from(batches, needed, :left_over_gift) == 0
    and gain.lost_from(batches, needed, :own_stock)
      == gain.lost_from(queue_of(baseline, [], supply), needed, :own_stock)
}

pub spec fn liters_with(baseline: Stockpile, schedules: [Schedule], store: Store, day: Int) -> Int {
  Supply.all.sum(
    supply => formula.liters_on(
      queue_of(baseline, schedules, supply),
      baseline.forecast(supply).needed,
      store,
      day,
    )
  )
}

pub spec fn queue_of(baseline: Stockpile, schedules: [Schedule], supply: Supply) -> [Batch] {
  queue.in_order(baseline.forecast(supply).stock + schedule.brought_by(schedules, supply))
}

// Whether the rules would still be kept, if the pledge at this position had another schedule.
pub spec fn Plan.accepts(self, at: Int, proposal: Schedule) -> Bool {
  0 <= at < @schedules.size
    and proposal.pledge == @schedules[at].pledge
    and keeps_rules(@baseline, @schedules.with_item_at(at, proposal))
}

// No donor ships a unit for nothing: the ministry's shortage falls by one for each that's asked
// for.
pub proof fn every_unit_helps(plan: Plan, supply: Supply) {
  claim plan.baseline.forecast(supply).unmet.sum() - plan.outcome.forecast(supply).unmet.sum()
    == gain.units_in(schedule.brought_by(plan.schedules, supply))

  gain.all_is_gained(plan.baseline.forecast(supply), plan.outcome.forecast(supply))
}

// Sending fewer cartons than a plan asks for never overflows a store, or adds to any waste.
pub proof fn less_is_safe(baseline: Stockpile, schedules: [Schedule], fuller: [Schedule]) {
  require schedule.are_part_of(schedules, fuller)
  claim if keeps_rules(baseline, fuller) { keeps_rules(baseline, schedules) }

  prove every supply: Supply {
    if would_waste_nothing(baseline, fuller, supply) {
      would_waste_nothing(baseline, schedules, supply)
    }
  } by {
    wastes_less(baseline, schedules, fuller, supply)
  }

  prove every store: Store {
    every day in 0..baseline.days {
      liters_with(baseline, schedules, store, day) <= liters_with(baseline, fuller, store, day)
    }
  } by {
    takes_less(baseline, schedules, fuller, store, day)
  }
}

// However use runs from day to day, so long as it's never below the plan's, no store overflows and
// every donated unit is used. The ministry loses no more stock than at that use with no donation.
pub proof fn faster_is_safe(plan: Plan, faster: Stockpile) {
  require faster.is_no_slower_than(plan.baseline)
  claim keeps_rules(faster, plan.schedules)

  plan.is_sound()
  prove every supply: Supply { would_waste_nothing(faster, plan.schedules, supply) } by {
    faster_wastes_nothing(plan.baseline, faster, plan.schedules, supply)
  }

  prove every store: Store {
    every day in 0..faster.days {
      liters_with(faster, plan.schedules, store, day)
        <= liters_with(plan.baseline, plan.schedules, store, day)
    }
  } by {
    faster_takes_less(plan.baseline, faster, plan.schedules, store, day)
  }
}

// No delivery is asked for after its lot has expired, or after the forecast.
pub proof fn arrives_in_time(plan: Plan) {
  claim every schedule in plan.schedules {
    every delivery in schedule.deliveries {
      delivery.day <= schedule.pledge.expires and delivery.day < plan.baseline.days
    }
  }

  prove every it in plan.schedules {
    every delivery in it.deliveries {
      delivery.day <= it.pledge.expires and delivery.day < plan.baseline.days
    }
  } by {
    forecast = plan.outcome.forecast(it.pledge.supply)
    batch = it.pledge.batch(delivery.day, delivery.cartons)
    prove forecast.gifts.has(batch)
    prove forecast.tracks.map(track => track.batch).has(batch)
    if forecast.tracks.first_where(track => track.batch == batch) is some(track) {
      prove track.unused == 0
      prove track.used.sum() > 0

      // A batch that's never on the shelf in the forecast couldn't have been used.
      prove if batch.arrives > batch.expires or batch.arrives >= track.used.size {
        track.used.all(units => units == 0)
      }
    }
  }
}

// Why a schedule can't be part of a plan.
pub type Obstacle =
  | expires_unused
  | outlasts_forecast
  | displaces_stock
  | displaces_gift
  | no_room(store: Store, day: Day)

// A plan with no deliveries yet. There's none if the ministry's own stock doesn't fit.
pub fn Plan.empty(baseline: Stockpile, pledges: [Pledge]) -> Plan? {
  require baseline.forecasts.all(forecast => forecast.gifts.is_empty())
  claim (result is not none) == fits(baseline.forecasts, baseline)
  claim if result is some(plan) {
    plan.baseline == baseline and plan.schedules == pledges.map(Schedule.empty)
  }

  for store in Store.all {
    if baseline.load(store).any(liters => liters > baseline.capacity(store)) { return none }
  }

  Plan { baseline, schedules: pledges.map(Schedule.empty), outcome: baseline }
}

// The plan that has these schedules, for a caller who has proved that they keep the rules.
pub fn Plan.of(baseline: Stockpile, schedules: [Schedule]) -> Plan {
  proved require every forecast in baseline.forecasts { forecast.gifts.is_empty() }
  proved require keeps_rules(baseline, schedules)
  claim result.baseline == baseline and result.schedules == schedules

  forecasts = Supply.all.map(
    supply => baseline.forecast(supply).with_gifts(schedule.gifts_of(schedules, supply))
  )
  proof same_rules(baseline, schedules, forecasts)
  Plan { baseline, schedules, outcome: Stockpile(baseline.days, forecasts, baseline.capacities) }
}

// The same deliveries, played against faster use. That's a plan too, so it keeps all the same
// rules.
pub fn Plan.replayed(self, faster: Stockpile) -> Plan {
  proved require faster.is_no_slower_than(@baseline)
  claim result.baseline == faster and result.schedules == @schedules

  proof faster_is_safe(self, faster)
  Plan.of(faster, @schedules)
}

pub spec fn Plan.pledges(self) -> [Pledge] { @schedules.map(schedule => schedule.pledge) }

// Returns what would stand in the way of giving the pledge at this position another schedule.
pub fn Plan.obstacle(self, at: Size, proposal: Schedule) -> Obstacle? {
  require at < @schedules.size and proposal.pledge == @schedules[at].pledge
  claim (result is none) == @accepts(at, proposal)

  forecast = @forecast_with(at, proposal)
  proof @accepts_as_played(at, proposal, forecast)
  @obstacle_to(proposal.pledge, forecast)
}

// Gives the pledge at this position another schedule, unless that would break a rule.
pub fn Plan.adopt(edit self, at: Size, proposal: Schedule) fails Obstacle {
  require at < @schedules.size and proposal.pledge == @schedules[at].pledge
  claim succeeds == (old self).accepts(at, proposal)
  claim @baseline == old @baseline
  claim @schedules
    == if succeeds { (old @schedules).with_item_at(at, proposal) } else { old @schedules }

  forecast = @forecast_with(at, proposal)
  proof @accepts_as_played(at, proposal, forecast)
  if @obstacle_to(proposal.pledge, forecast) is some(obstacle) { fail obstacle }
  @outcome.set_forecast(proposal.pledge.supply, forecast)
  @schedules[at] = proposal
}

fn Plan.forecast_with(self, at: Size, proposal: Schedule) -> Forecast {
  proved require at < @schedules.size
  claim follows(@baseline, @schedules.with_item_at(at, proposal), proposal.pledge.supply, result)

  var schedules = copy @schedules
  schedules[at] = proposal
  supply = proposal.pledge.supply
  @baseline.forecast(supply).with_gifts(schedule.gifts_of(schedules, supply))
}

// Waste is looked for first, since finding more room wouldn't cure it.
fn Plan.obstacle_to(self, pledge: Pledge, after: Forecast) -> Obstacle? {
  proved require after.needed.size == @baseline.days

  // A schedule is refused only if it would break a rule.
  claim (result is none)
    == (wastes_nothing(@baseline.forecast(pledge.supply), after)
      and fits(@outcome.forecasts.with_item_at(Int(pledge.supply), after), @baseline))

  if waste_in(@baseline.forecast(pledge.supply), after, pledge) is some(waste) { return waste }
  for store in Store.all {
    capacity = @baseline.capacity(store)
    load = @outcome.load_with(pledge.supply, after, store)
    if load.find_where(liters => liters > capacity) is some(day) { return :no_room(store, day) }
  }

  none
}

fn waste_in(before: Forecast, after: Forecast, pledge: Pledge) -> Obstacle? {
  claim (result is none) == wastes_nothing(before, after)

  for track in after.tracks {
    if track.batch.source == :lot(pledge.lot) and track.unused > 0 {
      return if track.expires_in_forecast() { :expires_unused } else { :outlasts_forecast }
    }
  }

  if gain.count_lost(after, :own_stock) != gain.count_lost(before, :own_stock) {
    return :displaces_stock
  }

  if after.tracks.any(track => track.batch.is_donated() and track.unused > 0) {
    return :displaces_gift
  }

  none
}
