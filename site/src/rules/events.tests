import ./fixtures { gift, glove_stockpile, own }

test "arrivals, waste, shortages and overflows are told in order" {
  var stockpile = glove_stockpile([own(4, 0, 3), own(1, 6, 9)], [10; 8], 4)
  stockpile.set_forecast(:gloves, stockpile.forecast(:gloves).with_gifts([gift(3, 1, 2)]))
  expect events_in(stockpile).map(event => (event.day, event.what)) == [
    (1, :gift_arrives(:gloves, 3)),
    (1, :overflows(:main)),
    (2, :gift_expires(:gloves, 10)),
    (3, :stock_expires(:gloves, 20)),
    (4, :runs_out(:gloves)),
    (6, :order_arrives(:gloves, 1)),
    (7, :runs_out(:gloves)),
  ]
}
