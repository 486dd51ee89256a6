// Weighs a whole offer: what would happen if it all came as proposed, and what to send instead.
import ./batch { Cartons, Day }
import ./calendar { Calendar }
import ./catalog { Store, Supply }
import ./forecast { Forecast }
import ./gain { Fate, Share }
import ./lot { Lot }
import ./offered
import ./outlook { Outlook }
import ./plan { Obstacle, Plan }
import ./precedence
import ./schedule { DeliveryLimit, Pledge, Schedule, cartons_in }
import ./search/filling
import ./search/findings
import ./search/planner { Found }
import ./search/steps
import ./stockpile { Overflow, Stockpile }
import ./track { Track }

// What's found for one lot.
// - `fate` and `overflow` are what would happen if every lot came whole, on its proposed date.
//   They're at the ministry's forecast, and the rest is at slower use.
// - `schedule` is what's recommended, and `obstacle` is why that isn't more.
// - `is_cut_by_margin` says that the forecast's use would take more.
// - `cartons_if_unmoved` is what could be taken if no lot's date were changed.
// - `makes_way_for` has the ids of the lots that it was moved for.
pub data Advice {
  lot: Lot,
  fate: Fate,
  overflow: Overflow?,
  schedule: Schedule,
  obstacle: Obstacle?,
  is_cut_by_margin: Bool,
  cartons_if_unmoved: Cartons,
  makes_way_for: List<Int>,
}

// `plan` is found at slower use, and `at_forecast` plays its deliveries at the ministry's forecast.
// `advice` is in order of precedence, and not as the lots were typed. A lot that can't come within
// the forecast is `left_out`, and has no advice. Only this file can make one of these, so the final
// offer can rely on its claims.
pub type Assessment {
  pub readonly calendar: Calendar,
  pub readonly as_offered: Stockpile,
  pub readonly plan: Plan,
  pub readonly at_forecast: Plan,
  pub readonly advice: List<Advice>,
  left_out: List<Lot>,
}
  // The advice is the plan's, and each piece of it is for its own lot.
  claim @advice.map(advice => advice.schedule) == @plan.schedules
  claim @at_forecast.schedules == @plan.schedules
  claim every advice in @advice { advice.lot.is_pledged_as(advice.schedule.pledge, @calendar) }
  // No lot could send one more carton on its days, and each that's cut has a reason.
  claim filling.is_full(@plan)
  claim every advice in @advice {
    (advice.obstacle is none) == (cartons_in(advice.schedule.deliveries) == advice.lot.cartons)
  }
  // The margin is blamed exactly when the forecast's use would take that carton.
  claim every at, advice in @advice {
    advice.is_cut_by_margin == filling.takes_one_more(@at_forecast.baseline, @plan.schedules, at)
  }
  // No lot is moved or split if all that it's getting could come on its proposed day.
  claim planner.is_settled(@plan)
  // Only a lot that's moved or split is said to make way.
  claim every advice in @advice {
    advice.makes_way_for.is_empty() or not advice.schedule.keeps_its_day()
  }
  // No delivery is on a weekend, unless that's the date that the donor typed for its lot.
  claim every advice in @advice {
    every delivery in advice.schedule.deliveries {
      advice.lot.suits_carrier(delivery.day, @calendar)
    }
  }
  // Better dates never cost a lot a carton.
  claim every advice in @advice {
    advice.cartons_if_unmoved <= cartons_in(advice.schedule.deliveries)
  }
  // "As offered" has each lot whole, on its proposed day, and is otherwise the ministry's own
  // forecast.
  claim offered.is_as_offered(@as_offered, @at_forecast.baseline, @plan.pledges())
  // A lot's fate accounts for all of its units, and no share of it is negative.
  claim every advice in @advice {
    advice.fate.accounts_for(advice.schedule.pledge.as_offered().units())
  }
  // The lots' fates add up to their supply's.
  claim every supply: Supply {
    every share: Share {
      share_of(@advice, supply, share) == gain.change_in(
        share,
        @at_forecast.baseline.forecast(supply),
        @as_offered.forecast(supply),
      )
    }
  }

spec fn share_of(advice: [Advice], supply: Supply, share: Share) -> Int {
  advice.sum(it => if it.lot.supply == supply { it.fate.share(share) } else { 0 })
}

pub fn assess(
  calendar: Calendar,
  outlook: Outlook,
  lots: [Lot],
  limit: DeliveryLimit,
) -> Assessment {
  // The plan is for this ministry, and for just these lots.
  claim result.calendar == calendar and result.plan.baseline == outlook.slower
  claim result.at_forecast.baseline == outlook.forecast
  spec in_order = precedence.in_order(lots, calendar)
  claim result.plan.pledges() == in_order.filter_map(lot => lot.pledge(calendar))
  claim result.advice.map(advice => advice.lot)
    == in_order.filter(lot => lot.pledge(calendar) is not none)

  // The total is of every lot in the list, whether or not it's weighed.
  claim result.cartons_offered() == lots.sum(lot => Int(lot.cartons))

  // No lot is split into more deliveries than the donor chose.
  claim every advice in result.advice { advice.schedule.deliveries.size <= limit }

  // With no margin, none is blamed.
  claim if outlook.slower == outlook.forecast { result.advice.all(it => not it.is_cut_by_margin) }

  // The search always comes to an end.
  claim terminates

  ranked = precedence.in_order(lots, calendar)
  (weighed, pledges) = with_pledges(ranked, calendar)
  unmoved = filling.on_proposed_days(outlook.slower, pledges)
  Found { plan, moves } = planner.best_plan(unmoved, first_weekdays(calendar), limit)

  proof avoids_weekends(weighed, unmoved, plan, calendar, first_weekdays(calendar))

  at_forecast = plan.replayed(outlook.forecast)
  (as_offered, fates) = offered.play(outlook.forecast, pledges)
  advice = List.filled_by(pledges.size, at => Advice {
    lot: weighed[at],
    fate: fates[at],
    overflow: worst_overflow(pledges[at], outlook.forecast, as_offered),
    schedule: plan.schedules[at],
    obstacle: findings.obstacle_to_more(plan, at),
    is_cut_by_margin: findings.would_take_more(at_forecast, at),
    cartons_if_unmoved: unmoved.schedules[at].cartons(),
    makes_way_for: findings.helped_by(moves, at, plan.schedules[at])
      .map(helped => pledges[helped].lot),
  })

  // Without this step, the same claim on Assessment takes minutes to prove.
  prove every at, it in advice {
    it.cartons_if_unmoved <= cartons_in(plan.schedules[at].deliveries)
  }

  prove every supply: Supply {
    every share: Share {
      share_of(advice, supply, share) == offered.total_share(fates, pledges, supply, share)
    }
  } by {
    same_shares(advice, fates, pledges, supply, share)
  }

  left_out = ranked.filter(lot => lot.pledge(calendar) is none)
  proof all_are_counted(ranked, calendar, advice)
  Assessment { calendar, as_offered, plan, at_forecast, advice, left_out }
}

fn first_weekdays(calendar: Calendar) -> List<Day> {
  claim every day in result { not calendar.is_weekend(day) }

  calendar.months().map(month => calendar.weekday_from(month.first))
}

// The search only adds days that it was given, or that a lot's pledge names.
proof fn avoids_weekends(lots: [Lot], unmoved: Plan, plan: Plan, calendar: Calendar, days: [Day]) {
  require lots.size == unmoved.schedules.size
  require every at, schedule in unmoved.schedules {
    lots[at].is_pledged_as(schedule.pledge, calendar) and schedule.keeps_its_day()
  }

  require steps.keeps_to_days(unmoved, plan, days)
  require every day in days { not calendar.is_weekend(day) }
  claim every at, schedule in plan.schedules {
    every delivery in schedule.deliveries { lots[at].suits_carrier(delivery.day, calendar) }
  }
}

proof fn all_are_counted(lots: [Lot], calendar: Calendar, advice: [Advice]) {
  require advice.map(it => it.lot) == lots.filter(lot => lot.pledge(calendar) is not none)
  claim advice.sum(it => Int(it.lot.cartons))
      + lots.filter(lot => lot.pledge(calendar) is none).sum(lot => Int(lot.cartons))
    == lots.sum(lot => Int(lot.cartons))

  prove advice.sum(it => Int(it.lot.cartons))
    == advice.map(it => it.lot).sum(lot => Int(lot.cartons))
}

proof fn same_shares(
  advice: [Advice],
  fates: [Fate],
  pledges: [Pledge],
  supply: Supply,
  share: Share,
) {
  require fates.size == advice.size and pledges.size == advice.size
  require every at, it in advice { it.fate == fates[at] and it.lot.supply == pledges[at].supply }
  claim share_of(advice, supply, share) == offered.total_share(fates, pledges, supply, share)
}

// The lots that can be weighed, and the pledge for each.
fn with_pledges(lots: [Lot], calendar: Calendar) -> (List<Lot>, List<Pledge>) {
  claim result.0 == lots.filter(lot => lot.pledge(calendar) is not none)
  claim result.1 == lots.filter_map(lot => lot.pledge(calendar))
  claim result.0.size == result.1.size
  claim every at, lot in result.0 { lot.is_pledged_as(result.1[at], calendar) }

  var weighed = List<Lot>(), pledges = List<Pledge>()
  for lot in lots {
    pledges.push(lot.pledge(calendar) else continue)
    weighed.push(lot)
  }

  (weighed, pledges)
}

// The worst overflow that a lot's own cartons are in. If there's none, it's the worst that the lot
// adds to by keeping the ministry's stock on the shelf.
fn worst_overflow(pledge: Pledge, baseline: Stockpile, as_offered: Stockpile) -> Overflow? {
  (before, after) = (baseline.forecast(pledge.supply), as_offered.forecast(pledge.supply))
  gift =
    after.tracks.first_where(it => it.batch.source == :lot(pledge.lot)) else panic("it was played")
  overflows = Store.all.flat_map(store => as_offered.overflows(store))
  overflows.filter(it => held_during(gift, it) > 0).max_by(it => it.liters)
    else overflows.filter(it => keeps_stock_in(it, gift, before, after)).max_by(it => it.liters)
}

// A gift that's used first leaves more of the ministry's stock than `before` has.
fn keeps_stock_in(overflow: Overflow, gift: Track, before: Forecast, after: Forecast) -> Bool {
  gift.used[..overflow.last].any(units => units > 0)
    and before.tracks.any(
      alone => alone.batch.expires > gift.batch.expires
        and after.tracks.any(
          own => own.batch == alone.batch
            and held_during(own, overflow) > held_during(alone, overflow)
        )
    )
}

// A batch's units in the store that overflows, added up over those days.
fn held_during(track: Track, overflow: Overflow) -> Int {
  if track.batch.packing.store != overflow.store { return 0 }
  track.held[overflow.first..overflow.last + 1].sum(units => Int(units))
}

// Only the Forecast tab shows this, so it isn't worked out until it's asked for.
pub fn Assessment.as_offered_at_slower_use(self) -> Stockpile {
  claim offered.is_as_offered(result, @plan.baseline, @plan.pledges())

  offered.play(@plan.baseline, @plan.schedules.map(schedule => schedule.pledge)).0
}

pub fn Assessment.advice_for(self, lot_id: Int) -> read Advice? {
  claim (result is none) == @advice.all(advice => advice.lot.id != lot_id)
  claim if result is some(found) { found.lot.id == lot_id and @advice.has(found) }

  @advice.first_where(advice => advice.lot.id == lot_id)
}

// The advice for each of these lots that has any, in their own order.
pub fn Assessment.advice_on(self, lots: [Lot]) -> List<Advice> {
  lots.filter_map(lot => @advice_for(lot.id))
}

pub fn Assessment.cartons_offered(self) -> Int {
  @advice.sum(advice => Int(advice.lot.cartons)) + @left_out.sum(lot => Int(lot.cartons))
}

pub fn Assessment.cartons_useful(self) -> Int {
  claim result == @plan.schedules.sum(schedule => cartons_in(schedule.deliveries))

  @advice.sum(advice => Int(advice.schedule.cartons()))
}

pub fn Assessment.cartons_if_unmoved(self) -> Int {
  @advice.sum(advice => Int(advice.cartons_if_unmoved))
}

// None of the summary's three figures is ever below zero.
pub proof fn totals_are_in_order(assessment: Assessment) {
  claim 0 <= assessment.cartons_if_unmoved() <= assessment.cartons_useful()
  claim assessment.cartons_useful() <= assessment.cartons_offered()
}

// Allowing more deliveries never lowers the total, though a single lot may get fewer.
pub proof fn more_deliveries_lose_nothing(
  calendar: Calendar,
  outlook: Outlook,
  lots: [Lot],
  fewer: DeliveryLimit,
  more: DeliveryLimit,
) {
  require fewer <= more
  claim if assess(calendar, outlook, lots, fewer) returns few {
    if assess(calendar, outlook, lots, more) returns many {
      few.cartons_useful() <= many.cartons_useful()
    }
  }

  pledges = with_pledges(precedence.in_order(lots, calendar), calendar).1
  start = filling.on_proposed_days(outlook.slower, pledges)
  planner.higher_limit_sends_as_much(start, first_weekdays(calendar), fewer, more)
}
