import ./fixtures { date, gift, own }

// The ministry uses ten units a day. Alone it would waste 10, and the first gift makes that 30.
fn baseline() -> Forecast { Forecast.play([own(5, 0, 3)], [], [10; 6]) }

fn with_gifts() -> Forecast { baseline().with_gifts([gift(3, 1, 2), gift(3, 4, 9)]) }

test "every unit on the shelf is sorted by what will become of it" {
  portions = Destiny.all.map(destiny => portion(destiny, baseline(), with_gifts()))
  expect portions.map(it => it.units) == [20, 40, 10, 20, 10, 10]
  expect portions.map(it => it.on_shelf) == [
    [20, 10, 10, 10, 0, 0],
    [0, 20, 10, 0, 20, 10],
    [10, 10, 10, 10, 0, 0],
    [20, 20, 20, 20, 0, 0],
    [0, 10, 10, 0, 0, 0],
    [0, 0, 0, 0, 10, 10],
  ]
}

test "a month has the use and the waste of its own days" {
  name = date("2027-01-01").year_month()
  first = figures_for(Month { name, first: 0, end: 3 }, with_gifts())
  expect (first.needed, first.own_used, first.gift_used, first.unmet) == (30, 10, 20, 0)
  expect (first.own_expired, first.gift_expired) == (0, 10)

  second = figures_for(Month { name, first: 3, end: 6 }, with_gifts())
  expect (second.own_expired, second.gift_expired) == (30, 0)
}
