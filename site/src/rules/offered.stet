// What would happen if every lot came whole on its proposed day, and each lot's part in that.
import ./batch { Batch }
import ./catalog { Supply }
import ./gain { Fate, Share, change_in }
import ./schedule { Pledge }
import ./stockpile { Stockpile }

// The lots are added in the order that they'd be used. Then none changes the use of an earlier
// one, so each is charged with just the waste that it adds.
pub fn play(baseline: Stockpile, pledges: [Pledge]) -> (Stockpile, List<Fate>) {
  proved require every forecast in baseline.forecasts { forecast.gifts.is_empty() }
  claim is_as_offered(result.0, baseline, pledges)
  claim result.1.size == pledges.size
  claim every at, fate in result.1 { fate.accounts_for(pledges[at].as_offered().units()) }
  claim add_up(result.1, pledges, baseline, result.0)

  var stockpile = copy baseline, fates = pledges.map(_ => Fate {})
  order = order_of_use(pledges)
  for done, at in order {
    invariant fates.size == pledges.size and add_up(fates, pledges, baseline, stockpile)
    invariant is_same_ministry(stockpile, baseline)
    invariant every supply: Supply {
      stockpile.forecast(supply).gifts == batches(order[..done].map(it => pledges[it]), supply)
    }

    invariant every it in order[..done] { fates[it].accounts_for(pledges[it].as_offered().units()) }
    invariant every it in order[done..] { fates[it] == Fate {} }

    spec before = stockpile
    fate = add(edit stockpile, pledges[at])
    proof still_add_up(fates, pledges, at, fate, baseline, before, stockpile)
    prove order[..done + 1].map(it => pledges[it])
      == order[..done].map(it => pledges[it]) + [pledges[at]]
    fates[at] = fate
  }

  proof in_any_order(order.map(it => pledges[it]), pledges)
  (stockpile, fates)
}

fn order_of_use(pledges: [Pledge]) -> List<Int> {
  claim every at in result { 0 <= at < pledges.size }
  claim every at in 0..pledges.size { result.has(at) }
  claim every later in 0..result.size {
    every sooner in 0..later { result[sooner] != result[later] }
  }

  claim is_permutation(result.map(at => pledges[at]), pledges)

  positions = List.filled_by(pledges.size, at => at)
  prove positions.map(at => pledges[at]) == pledges
  positions.sorted_by(at => (pledges[at].expires, pledges[at].proposed))
}

fn add(edit stockpile: Stockpile, pledge: Pledge) -> Fate {
  claim is_same_ministry(stockpile, old stockpile)
  claim every supply: Supply {
    stockpile.forecast(supply).gifts
      == (old stockpile).forecast(supply).gifts + batches([pledge], supply)
  }

  claim result.accounts_for(pledge.as_offered().units())
  claim is_change(result, pledge, old stockpile, stockpile)

  before = stockpile.forecast(pledge.supply)
  after = before.with_gifts(before.gifts + [pledge.as_offered()])
  fate = gain.fate_of_gifts(before, after)
  stockpile.set_forecast(pledge.supply, after)
  fate
}

pub spec fn is_as_offered(stockpile: Stockpile, baseline: Stockpile, pledges: [Pledge]) -> Bool {
  is_same_ministry(stockpile, baseline) and every supply: Supply {
    is_permutation(stockpile.forecast(supply).gifts, batches(pledges, supply))
  }
}

spec fn is_same_ministry(a: Stockpile, b: Stockpile) -> Bool {
  a.days == b.days and a.capacities == b.capacities and every supply: Supply {
    a.forecast(supply).stock == b.forecast(supply).stock
      and a.forecast(supply).needed == b.forecast(supply).needed
  }
}

spec fn batches(pledges: [Pledge], supply: Supply) -> [Batch] {
  pledges.filter(pledge => pledge.supply == supply).map(pledge => pledge.as_offered())
}

// Whether each supply's lots have fates that add up to the difference that they make together.
pub spec fn add_up(fates: [Fate], pledges: [Pledge], before: Stockpile, after: Stockpile) -> Bool {
  fates.size == pledges.size and every supply: Supply {
    every share: Share {
      total_share(fates, pledges, supply, share)
        == change_in(share, before.forecast(supply), after.forecast(supply))
    }
  }
}

pub spec fn total_share(fates: [Fate], pledges: [Pledge], supply: Supply, share: Share) -> Int {
  require fates.size == pledges.size

  range_list(0, fates.size)
    .sum(at => if pledges[at].supply == supply { fates[at].share(share) } else { 0 })
}

spec fn is_change(fate: Fate, pledge: Pledge, before: Stockpile, after: Stockpile) -> Bool {
  every supply: Supply {
    every share: Share {
      change_in(share, before.forecast(supply), after.forecast(supply))
        == if supply == pledge.supply { fate.share(share) } else { 0 }
    }
  }
}

proof fn still_add_up(
  fates: [Fate],
  pledges: [Pledge],
  at: Int,
  fate: Fate,
  baseline: Stockpile,
  before: Stockpile,
  after: Stockpile,
) {
  require add_up(fates, pledges, baseline, before) and 0 <= at < fates.size and fates[at] == Fate {}
  require is_change(fate, pledges[at], before, after)
  claim add_up(fates.with_item_at(at, fate), pledges, baseline, after)

  changed = fates.with_item_at(at, fate)
  prove every supply: Supply {
    every share: Share {
      total_share(changed, pledges, supply, share)
        == total_share(fates, pledges, supply, share)
          + if supply == pledges[at].supply { fate.share(share) } else { 0 }
    }
  } by {
    sum_differs_at(
      range_list(0, fates.size),
      at,
      it => if pledges[it].supply == supply { changed[it].share(share) } else { 0 },
      it => if pledges[it].supply == supply { fates[it].share(share) } else { 0 },
    )
  }
}

proof fn in_any_order(a: [Pledge], b: [Pledge]) {
  require is_permutation(a, b)
  claim every supply: Supply { is_permutation(batches(a, supply), batches(b, supply)) }
}
