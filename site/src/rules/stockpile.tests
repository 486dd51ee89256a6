import ./batch { Batch, Packing }
import ./fixtures { gift, glove_stockpile, own }

test "a carton takes space from its arrival until it's empty or has expired" {
  stockpile = glove_stockpile([own(2, 0, 9), own(5, 2, 2)], [6, 6, 6, 6, 6], 9)
  expect stockpile.load(:main) == [2, 2, 6, 1, 1]
  expect stockpile.load(:cold) == [0, 0, 0, 0, 0]
}

test "supplies share a store, and each batch goes in the store that it needs" {
  var stockpile = glove_stockpile([own(3, 0, 9)], [10, 10, 10], 9)
  chilled = Batch { ..gift(2, 0, 1), packing: Packing { pack_size: 5, liters: 4, store: :cold } }
  stockpile.set_forecast(:saline, stockpile.forecast(:saline).with_gifts([gift(4, 1, 9), chilled]))
  expect stockpile.load(:main) == [3, 6, 5]
  expect stockpile.load(:cold) == [8, 8, 0]

  stockpile.set_forecast(:saline, stockpile.forecast(:saline).with_gifts([]))
  expect stockpile.load(:main) == [3, 2, 1]
}

test "each run of days over capacity is one overflow, and a full store isn't over" {
  stockpile = glove_stockpile([own(5, 0, 9), own(3, 4, 9)], [10; 6], 3)
  expect stockpile.load(:main) == [5, 4, 3, 2, 4, 3]
  expect stockpile.overflows(:main) == [
    Overflow { store: :main, first: 0, last: 1, liters: 2 },
    Overflow { store: :main, first: 4, last: 4, liters: 1 },
  ]
  expect stockpile.overflows(:cool).is_empty()
}
