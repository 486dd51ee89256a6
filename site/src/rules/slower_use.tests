// Offers that are weighed with a margin for slower use, and then played at other uses.
import random { Rng }
import ./batch { Units }
import ./calendar
import ./catalog { Store, Supply }
import ./example
import ./fixtures { SmallBatch, SmallCount, deliveries_of, january, lot_of, small_days, weigh }
import ./forecast { Forecast }
import ./full_offers { Style, draw_offer }
import ./gain { Fate }
import ./lot { Lot }
import ./margins { Margin, Margins }
import ./ministry
import ./schedule { DeliveryLimit }
import ./search/worlds { World, every_day, gifts_in, glove_world }
import ./stockpile { Stockpile }
import ./storekeeper

fn all_but(supply: Supply, own: Margin, offer: Margin) -> Margins {
  var chosen = Margins { offer }
  chosen.set_own(supply, own)
  chosen
}

test "each margin cuts a short-dated lot further, and its fate as offered stays at the forecast" {
  lots = [lot_of(:dressings, 300, "2027-03-15", "2027-07-31")]
  advice = margins.choices.map(margin => weigh(lots, margins: Margins { offer: margin }).advice[0])
  expect advice.map(it => it.schedule.cartons()) == [181, 163, 145, 127, 106, 70]
  expect advice.map(it => it.is_cut_by_margin) == [false, true, true, true, true, true]
  expect advice[2].obstacle == :expires_unused and advice[5].obstacle == :displaces_stock
  expect advice.all(it => it.fate == Fate { gained: 72_775, expired: 47_225 })
}

test "other supplies' margins cut a lot that shares their store" {
  lot = lot_of(:gloves, 700, "2027-04-01", "2028-10-31")
  expect (
    weigh([lot]).cartons_useful(),
    weigh([lot], margins: Margins { offer: 20 }).cartons_useful(),
  ) == (700, 556)

  chosen = all_but(:gloves, 0, 50)
  advice = weigh([lot], margins: chosen).advice[0]
  expect advice.schedule.cartons() == 654 and advice.is_cut_by_margin
  expect advice.obstacle == :no_room(:main, january().day(lot.arrives))

  waiting = Lot { ..lot, timing: :can_wait }
  expect deliveries_of(weigh([waiting], limit: 1, margins: chosen)) == ["700 on 2027-05-03"]
}

test "a margin may only move a lot" {
  lots = [lot_of(:pcr_tests, 180, "2027-03-15", "2028-12-31", timing: :can_wait)]
  expect deliveries_of(weigh(lots, limit: 1)) == ["180 on 2027-03-15"]

  found = weigh(lots, limit: 1, margins: all_but(:pcr_tests, 20, 0))
  expect deliveries_of(found) == ["180 on 2027-05-03"] and found.cartons_if_unmoved() == 163
  expect not found.advice[0].is_cut_by_margin
}

test "stock that would expire anyway at slower use doesn't stop a lot" {
  lots = [lot_of(:gloves, 400, "2028-01-01", "2028-12-31")]
  found = weigh(lots, margins: Margins { offer: 50 })
  expect gain.count_lost(found.plan.baseline.forecast(:gloves), :own_stock) == 50_000
  expect (weigh(lots).cartons_useful(), found.cartons_useful()) == (400, 270)
}

test "the margin isn't blamed for a lot that the forecast's use wouldn't take either" {
  lots = example.lots(january())
  found = weigh(lots, margins: Margins { offer: 20 })
  advice = found.advice_on(lots)
  (rapid_tests, dressings) = (advice[1], advice[2])
  expect found.cartons_useful() >= 945
  expect dressings.schedule.cartons() == 145 and dressings.is_cut_by_margin
  expect rapid_tests.schedule.cartons() == 0 and not rapid_tests.is_cut_by_margin
}

test "the margin is blamed if the forecast's use would take a carton on any of a lot's dates" {
  lots = [
    lot_of(:pcr_tests, 180, "2027-08-01", "2028-05-31", timing: :can_wait),
    lot_of(:pcr_tests, 260, "2027-06-01", "2028-01-31", timing: :flexible, id: 2),
  ]

  found = weigh(lots, margins: Margins { offer: 10 })

  // The 187 cartons fill the cold room at any use, so only the March delivery could be larger.
  expect deliveries_of(found)[1] == "48 on 2027-03-01, 187 on 2027-06-01"
  expect found.advice_for(1)?.schedule.deliveries.size == 1
  expect found.advice_for(2)?.is_cut_by_margin == true
}

// Most days have just the slower use, and now and then one has a rush on top of it.
fn uneven_use(supply: Supply, margin: Margin, edit rng: Rng) -> List<Units> {
  var needed = List<Units>()
  for month in january().months() {
    usual = ministry.monthly_use(supply, month.name)
    for slower in calendar.spread(usual - (usual * margin).ceil_div(100), month.end - month.first) {
      needed.push(slower + if rng.below(60) == 0 { rng.below(usual / 4) } else { 0 })
    }
  }

  needed
}

test "with any mix of margins, an offer wastes and overflows nothing in an uneven, quiet year" (
  style: Style,
  seed: u64,
) {
  var rng = random.new(seed), chosen = Margins {}
  percents = Supply.all.map(_ => margins.choices[rng.below(6)])
  for supply in Supply.all { chosen.set_own(supply, percents[Int(supply)]) }
  sent = weigh(draw_offer(style, seed)[..5], limit: 3, margins: chosen).at_forecast.outcome

  var played = List<Forecast>()
  for supply in Supply.all {
    needed = uneven_use(supply, percents[Int(supply)], edit rng)
    alone = Forecast.play(sent.forecast(supply).stock, [], needed)
    helped = alone.with_gifts(sent.forecast(supply).gifts)
    expect helped.tracks.all(track => not track.batch.is_donated() or track.unused == 0)
    expect gain.count_lost(helped, :own_stock) == gain.count_lost(alone, :own_stock)
    played.push(helped)
  }

  stores = Stockpile(sent.days, played, sent.capacities)
  expect Store.all.flat_map(store => stores.overflows(store)) == []
}

test "the storekeeper accepts a plan at any use that's no slower on any day" (
  stock: [SmallBatch; 2],
  lots: List<(SmallBatch, Bool)>,
  needs: [SmallCount; small_days],
  extra_needs: [SmallCount; small_days],
  spare_liters: SmallCount,
  limit: DeliveryLimit,
) {
  slower = glove_world(stock, needs, spare_liters, lots)
  gifts = gifts_in(slower.final_plan(limit, days: every_day))

  faster = List.filled_by(small_days, day => Units(needs[day] + extra_needs[day]))
  expect World { ..slower, needed: faster }.accepts(gifts)

  ledger = storekeeper.keep_ledger((slower.stock + gifts).map(item => item.batch), faster)
  expect ledger.left[stock.size..].sum() == 0
}
