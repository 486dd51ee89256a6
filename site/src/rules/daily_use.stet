// A supply's use on each day: the ministry's use that month, less any margin, spread evenly.
import ./batch { Units }
import ./calendar { Month, spread }
import ./catalog { Supply }
import ./margins { Margin }
import ./ministry { monthly_use }

pub fn daily_use(supply: Supply, months: [Month], margin: Margin) -> List<Units> {
  claim is_bounded_by_quietest(result, quietest_days(supply, months), margin)

  var needed = List<Units>()
  for done, month in months {
    invariant is_bounded_by_quietest(needed, quietest_days(supply, months[..done]), margin)

    needed += use_in(month, supply, margin)
  }

  needed
}

fn use_in(month: Month, supply: Supply, margin: Margin) -> List<Units> {
  // It's the month's use less the margin, rounded down, which is all of it if there's no margin.
  spec usual = monthly_use(supply, month.name)
  claim 0 <= usual * 100 - usual * margin - result.sum() * 100 < 100
  claim is_bounded_by_quietest(result, quietest_in(month, supply), margin)

  spread(monthly_use(supply, month.name) * (100 - margin) / 100, month.end - month.first)
}

// The forecast's quietest day is a floor for its own use, and a ceiling for use with a margin.
// That's why slower use is never above the forecast's on any day. Spreading rounds some days up,
// but even the least margin takes off more than that adds.
pub spec fn is_bounded_by_quietest(needed: [Units], quietest: [Int], margin: Margin) -> Bool {
  needed.size == quietest.size and every day in 0..needed.size {
    if margin == 0 { needed[day] >= quietest[day] } else { needed[day] <= quietest[day] }
  }
}

// For each day, the least that the forecast needs on any day of that month.
pub spec fn quietest_days(supply: Supply, months: [Month]) -> [Int] {
  months.flat_map(month => quietest_in(month, supply))
}

spec fn quietest_in(month: Month, supply: Supply) -> [Int] {
  days = max(1, month.end - month.first)
  range_list(0, days).map(_ => monthly_use(supply, month.name) / days)
}
