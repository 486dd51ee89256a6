test "a supply follows the offer's margin, except while it has its own" {
  var margins = Margins { offer: 30 }
  margins.set_own(:saline, 10)
  margins.set_own(:gloves, 30)
  expect Supply.all.map(supply => margins.of(supply)) == [30, 30, 30, 10, 30, 30]
  expect margins.differing() == [:saline]

  margins.offer = 0
  expect margins.differing() == [:gloves, :saline]

  margins.set_own(:saline, none)
  expect Supply.all.map(supply => margins.of(supply)) == [30, 0, 0, 0, 0, 0]
}

test "there's no margin once every supply has opted out of the offer's" {
  var margins = Margins { offer: 50 }
  for supply in Supply.all {
    expect margins.slow_any_use()
    margins.set_own(supply, 0)
  }

  expect not margins.slow_any_use()
}
