import ./fixtures { date, january }

test "whatever the month, the ministry's own stock fits and expires within the forecast" {
  today = date("2027-01-31").plus_months(each(0..48)) else panic("that's a date")
  baseline = stockpile(Calendar { today })
  expect Store.all.all(store => baseline.overflows(store).is_empty())
  expect baseline.forecasts.all(
    forecast => forecast.tracks.all(track => track.expires_in_forecast())
  )
}

test "a year's use is twelve times the average" {
  expect Season.all.all(season => season.percents.sum() == 1_200)
}

test "use follows the calendar's seasons, and not the months since today" {
  needed = stockpile(Calendar { today: date("2027-07-20") }).forecast(:rapid_tests).needed
  expect needed[..31].sum() == 10_400 and needed[62..92].sum() == 9_600
}

// Each store's load is a sum over the supplies, and slower use never lightens it. So no mix of
// margins fills a store more than 50% for all does.
test "whatever the month and the margin, the ministry's own stock still fits" {
  today = date("2027-01-31").plus_months(each(0..48)) else panic("that's a date")
  for margin in margins.choices {
    slower = stockpile(Calendar { today }, Margins { offer: margin })
    expect (margin, Store.all.flat_map(store => slower.overflows(store))) == (margin, [])
  }
}

// January needs 6,720 respirators and February 6,240. A tenth less is 6,048 and 5,616.
test "a margin comes off each month's use of its own supply, and changes nothing else" {
  var chosen = Margins {}
  chosen.set_own(:respirators, 10)
  (usual, slower) = (stockpile(january()), stockpile(january(), chosen))
  expect slower.forecast(:respirators).needed[..59] == spread(6_048, 31) + spread(5_616, 28)
  expect slower.forecast(:respirators).stock == usual.forecast(:respirators).stock
  expect slower.capacities == usual.capacities
  expect Supply.all.filter(it => slower.forecast(it) != usual.forecast(it)) == [:respirators]
}
