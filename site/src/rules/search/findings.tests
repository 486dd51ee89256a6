import ../fixtures { pledge }

test "a lot has made way once for each that it helped, unless its delivery went back" {
  moves = [
    Move { mover: 0, cartons: 5, from: 1, to: 2, helped: 4 },
    Move { mover: 1, cartons: 5, from: 2, to: 1, helped: 6 },
    Move { mover: 0, cartons: 5, from: 2, to: 3, helped: 5 },
    Move { mover: 0, cartons: 5, from: 3, to: 4, helped: 4 },
    Move { mover: 1, cartons: 5, from: 1, to: 2, helped: 7 },
  ]

  nothing = Schedule.empty(pledge(20, 0, 7, 7))
  expect helped_by(moves, 0, nothing.plus(4, 5)) == [4, 5]
  expect helped_by(moves, 1, nothing.plus(2, 5)) == [7]
  expect helped_by(moves, 4, nothing.plus(2, 5)) == []

  // The lot has since found days of its own.
  expect helped_by(moves, 0, nothing.plus(2, 4).plus(4, 5)) == [4, 5]
  expect helped_by(moves, 0, nothing.plus(2, 6)) == [4]
}
