import ./batch { Batch }
import ./fixtures { SmallBatch, SmallCount, as_gifts, as_stock, as_units, gift, own, small_days }

// The ministry uses ten units on each of six days.
fn fate(stock: [Batch], gifts: [Batch]) -> Fate {
  before = Forecast.play(stock, [], [10; 6])
  fate_of_gifts(before, before.with_gifts(gifts))
}

test "a gift that fills a gap is all gain" {
  expect fate([own(2, 0, 5)], [gift(3, 0, 4)]) == Fate { gained: 30 }
}

test "a gift that's all used is no gain if as much older stock expires" {
  expect fate([own(4, 0, 3)], [gift(2, 0, 2)]) == Fate { displacing: 20 }
}

test "stock that would have expired anyway isn't blamed on the gift" {
  expect fate([own(9, 0, 3)], [gift(2, 0, 5)]) == Fate { gained: 20 }
}

test "one gift can be part gain, part displacement and part waste" {
  expect fate([own(4, 0, 4)], [gift(7, 0, 2)]) == Fate { gained: 10, displacing: 20, expired: 40 }
}

test "what outlasts the forecast is neither gain nor waste" {
  expect fate([], [gift(9, 0, 6)]) == Fate { gained: 60, left_over: 30 }
  expect fate([], [gift(9, 0, 5)]) == Fate { gained: 60, expired: 30 }
}

test "no share of a donation is ever negative" (
  stock: List<SmallBatch>,
  gifts: List<SmallBatch>,
  needed: [SmallCount; small_days],
) {
  before = Forecast.play(as_stock(stock), [], as_units(needed))
  found = fate_of_gifts(before, before.with_gifts(as_gifts(gifts)))
  expect found.gained >= 0 and found.displacing >= 0 and found.expired >= 0 and found.left_over >= 0
}
