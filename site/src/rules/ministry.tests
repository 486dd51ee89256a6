import ./fixtures { date }

test "whatever the month, the ministry's own stock fits and expires within the forecast" {
  today = date("2027-01-31").plus_months(each(0..48)) else panic("that's a date")
  baseline = stockpile(Calendar { today })
  expect Store.all.all(store => baseline.overflows(store).is_empty())
  expect baseline.forecasts.all(
    forecast => forecast.tracks.all(track => track.expires_in_forecast())
  )
}

test "a year's use is twelve times the average" {
  expect Season.all.all(season => season.percents.sum() == 1_200)
}

test "use follows the calendar's seasons, and not the months since today" {
  needed = stockpile(Calendar { today: date("2027-07-20") }).forecast(:rapid_tests).needed
  expect needed[..31].sum() == 10_400 and needed[62..92].sum() == 9_600
}
