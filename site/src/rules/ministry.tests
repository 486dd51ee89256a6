import ./fixtures { date }
import ./margins { Margins }
import ./outlook { baseline }

test "whatever the month, the ministry's own stock fits and expires within the forecast" {
  today = date("2027-01-31").plus_months(each(0..48)) else panic("that's a date")
  alone = baseline(Calendar { today })
  expect Store.all.all(store => alone.overflows(store).is_empty())
  expect alone.forecasts.all(forecast => forecast.tracks.all(track => track.expires_in_forecast()))
}

test "a year's use is twelve times the average" {
  expect Season.all.all(season => season.percents.sum() == 1_200)
}

// Each store's load is a sum over the supplies, and slower use never lightens it. So no mix of
// margins fills a store more than 50% for all does.
test "whatever the month and the margin, the ministry's own stock still fits" {
  today = date("2027-01-31").plus_months(each(0..48)) else panic("that's a date")
  for margin in margins.choices {
    slower = baseline(Calendar { today }, Margins { offer: margin })
    expect (margin, Store.all.flat_map(store => slower.overflows(store))) == (margin, [])
  }
}
