import ./fixtures { gift, glove_stockpile, own }

test "space is shared out between the ministry, the donor and the yard" {
  var stockpile = glove_stockpile([own(3, 0, 3)], [10; 4], 5)
  expect worst_day(stockpile) is none

  stockpile.set_forecast(:gloves, stockpile.forecast(:gloves).with_gifts([gift(5, 1, 9)]))
  expect space_on(stockpile, :main, 1) == Space { own: 2, donated: 3, excess: 2 }
  expect space_on(stockpile, :main, 3) == Space { own: 0, donated: 5, excess: 0 }
  expect space_on(stockpile, :cool, 1).total() == 0
  expect worst_day(stockpile) == 1
}
