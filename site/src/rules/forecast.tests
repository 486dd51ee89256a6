import ./fixtures { SmallBatch, SmallCount, as_gifts, as_stock, as_units, gift, own, small_days }
import ./storekeeper

test "a gift that expires sooner is used ahead of older stock, from the day it arrives" {
  forecast = Forecast.play([own(3, 0, 3)], [gift(1, 1, 2)], [8, 8, 8, 8, 8])
  expect forecast.tracks.map(track => track.used) == [[0, 8, 2, 0, 0], [8, 0, 6, 8, 0]]
  expect forecast.tracks.map(track => track.unused) == [0, 8]
  expect forecast.unmet == [0, 0, 0, 0, 8]
}

test "when expiry dates tie, the ministry's own stock goes first" {
  forecast = Forecast.play([own(1, 1, 1)], [gift(2, 0, 1)], [5, 10])
  expect forecast.tracks.map(track => (track.batch.is_donated(), track.unused))
    == [(false, 0), (true, 15)]
}

test "with nothing in stock, all of the need is unmet" {
  expect Forecast.play([], [], [3, 4]).unmet == [3, 4]
}

test "the forecast agrees with a storekeeper who hands out one unit at a time" (
  stock: List<SmallBatch>,
  gifts: List<SmallBatch>,
  needed: [SmallCount; small_days],
) {
  forecast = Forecast.play(as_stock(stock), as_gifts(gifts), as_units(needed))
  batches = as_stock(stock) + as_gifts(gifts)
  ledger = storekeeper.keep_ledger(batches, as_units(needed))

  expect forecast.unmet.map(units => Int(units)) == ledger.unmet
  for at, batch in batches {
    expect forecast.tracks.any(
      track => track.batch == batch
        and track.unused == ledger.left[at]
        and track.held.map(units => Int(units)) == ledger.held[at]
    )
  }
}
