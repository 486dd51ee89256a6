import ./batch { Batch, Cartons }
import ./fixtures { empty_plan, glove_stockpile, own, pledge }

// The ministry uses one carton on each of six days, and has room for five.
fn holding(stock: [Batch]) -> Stockpile { glove_stockpile(stock, [10; 6], 5) }

fn send(edit plan: Plan, at: Size, day: Day, cartons: Cartons) {
  plan.adopt(at, plan.schedules[at].plus(day, cartons))
}

test "a delivery may fill a store, but not overfill it" {
  var plan = empty_plan(holding([own(2, 0, 5)]), [pledge(9, 0, 5, 5)])
  expect send(edit plan, 0, 0, 4) fails :no_room(:main, 0)
  send(edit plan, 0, 0, 3)
  expect plan.outcome.load(:main) == [5, 4, 3, 2, 1, 0]
}

test "room is kept for an order of the ministry's that hasn't come yet" {
  var plan = empty_plan(holding([own(5, 1, 1)]), [pledge(9, 0, 5, 5)])
  expect send(edit plan, 0, 0, 2) fails :no_room(:main, 1)
  send(edit plan, 0, 0, 1)
}

test "a delivery is refused for each kind of waste" {
  var plan = empty_plan(holding([own(2, 0, 2)]), [
    pledge(9, 0, 5, 1, lot: 1),
    pledge(9, 0, 5, 99, lot: 2),
    pledge(9, 0, 5, 4, lot: 3),
  ])

  expect send(edit plan, 0, 0, 3) fails :expires_unused
  expect send(edit plan, 0, 0, 2) fails :displaces_stock
  expect send(edit plan, 1, 3, 4) fails :outlasts_forecast
  send(edit plan, 1, 3, 3)
  expect send(edit plan, 2, 3, 1) fails :displaces_gift
  expect plan.schedules.map(schedule => schedule.cartons()) == [0, 3, 0]
}

test "there's no plan for a ministry whose own stock doesn't fit" {
  expect Plan.empty(holding([own(6, 0, 5)]), []) is none
}
