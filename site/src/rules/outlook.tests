import ./calendar { spread }
import ./fixtures { date, january }

test "use follows the calendar's seasons, and not the months since today" {
  needed = baseline(Calendar { today: date("2027-07-20") }).forecast(:rapid_tests).needed
  expect needed[..31].sum() == 10_400 and needed[62..92].sum() == 9_600
}

// January needs 6,720 respirators and February 6,240. A tenth less is 6,048 and 5,616.
test "a margin comes off each month's use of its own supply, and changes nothing else" {
  var chosen = Margins {}
  chosen.set_own(:respirators, 10)
  (usual, slower) = (baseline(january()), baseline(january(), chosen))
  expect slower.forecast(:respirators).needed[..59] == spread(6_048, 31) + spread(5_616, 28)
  expect slower.forecast(:respirators).stock == usual.forecast(:respirators).stock
  expect slower.capacities == usual.capacities
  expect Supply.all.filter(it => slower.forecast(it) != usual.forecast(it)) == [:respirators]
}
