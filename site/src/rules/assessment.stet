// Weighs a whole offer: what would happen if it all came as proposed, and what to send instead.
import ./batch { Cartons }
import ./calendar { Calendar }
import ./gain { Fate }
import ./lot { Lot }
import ./plan { Obstacle, Plan }
import ./planner { DeliveryLimit }
import ./schedule { Pledge, Schedule }
import ./stockpile { Overflow, Stockpile }

// What's found for one lot.
// - `fate` and `overflow` are what would happen if every lot came whole, on its proposed date.
// - `schedule` is what's recommended, and `limit` is why that isn't more.
// - `cartons_if_unmoved` is what could be taken if no lot's date were changed.
// - `makes_room_for` has the ids of the lots that it was moved for.
pub data Advice {
  fate: Fate,
  overflow: Overflow?,
  schedule: Schedule,
  limit: Obstacle?,
  cartons_if_unmoved: Cartons,
  makes_room_for: List<Int>,
}

// A lot whose arrival date isn't in the forecast has no advice.
pub data Assessment { as_offered: Stockpile, plan: Plan, advice: List<Advice> }

pub fn assess(
  calendar: Calendar,
  baseline: Stockpile,
  lots: [Lot],
  limit: DeliveryLimit,
) -> Assessment {
  // The advice is a plan's, which is for this ministry and for just these lots.
  claim result.plan.baseline == baseline
  claim result.plan.pledges() == lots.filter_map(lot => lot.pledge(calendar))
  claim result.advice.map(advice => advice.schedule) == result.plan.schedules
  claim every advice in result.advice { advice.schedule.deliveries.size <= limit }
  claim every advice in result.advice { advice.cartons_if_unmoved <= advice.schedule.cartons() }

  pledges = lots.filter_map(lot => lot.pledge(calendar))
  var plan = Plan.empty(baseline, pledges) else panic("the ministry's own stock fits")
  planner.fill(edit plan)
  if_unmoved = plan.schedules.map(schedule => schedule.cartons())
  days = calendar.months().map(month => month.first)
  planner.improve_days(edit plan, days, limit)
  moves = planner.make_way(edit plan, days)

  (as_offered, fates) = play_as_offered(baseline, pledges)
  advice = List.filled_by(pledges.size, at => Advice {
    fate: fates[at],
    overflow: worst_overflow(pledges[at], as_offered),
    schedule: plan.schedules[at],
    limit: planner.limit_of(plan, at),
    cartons_if_unmoved: if_unmoved[at],
    makes_room_for: planner.helped_by(moves, at).map(helped => pledges[helped].lot),
  })

  Assessment { as_offered, plan, advice }
}

// The lots are added in the order that they'd be used. Then none changes the use of an earlier
// one, so each is charged with just the waste that it adds.
fn play_as_offered(baseline: Stockpile, pledges: [Pledge]) -> (Stockpile, List<Fate>) {
  var stockpile = copy baseline, fates = pledges.map(_ => Fate {})
  order = List
    .filled_by(pledges.size, at => at)
    .sorted_by(at => (pledges[at].expires, pledges[at].proposed))
  for at in order {
    pledge = pledges[at]
    before = stockpile.forecast(pledge.supply)
    after = before.with_gifts(before.gifts + [pledge.as_offered()])
    fates[at] = gain.fate_of_gifts(before, after)
    stockpile.set_forecast(pledge.supply, after)
  }

  (stockpile, fates)
}

// The worst overflow of a lot's store, of those that happen while it has cartons there.
fn worst_overflow(pledge: Pledge, as_offered: Stockpile) -> Overflow? {
  tracks = as_offered.forecast(pledge.supply).tracks
  track = try tracks.first_where(it => it.batch.source == :lot(pledge.lot))
  as_offered.overflows(pledge.packing.store)
    .filter(overflow => track.held[overflow.first..overflow.last + 1].any(units => units > 0))
    .max_by(overflow => overflow.liters)
}

pub fn Assessment.advice_for(self, lot_id: Int) -> read Advice? {
  @advice.first_where(advice => advice.schedule.pledge.lot == lot_id)
}

pub fn Assessment.cartons_offered(self) -> Int {
  @advice.sum(advice => Int(advice.schedule.pledge.cartons))
}

pub fn Assessment.cartons_useful(self) -> Int {
  @advice.sum(advice => Int(advice.schedule.cartons()))
}

pub fn Assessment.cartons_if_unmoved(self) -> Int {
  @advice.sum(advice => Int(advice.cartons_if_unmoved))
}
