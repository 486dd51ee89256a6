import ./fixtures { pledge }

test "deliveries are in order of their days, with one to a day and none that's empty" {
  schedule = Schedule.empty(pledge(9, 0, 5, 9)).plus(4, 2).plus(1, 3).plus(4, 1).plus(2, 0)
  expect schedule.deliveries == [Delivery { day: 1, cartons: 3 }, Delivery { day: 4, cartons: 3 }]
  expect schedule.cartons_left() == 3
}

test "a delivery moves whole, and joins any that's on its new day" {
  schedule = Schedule.empty(pledge(9, 0, 5, 9)).plus(1, 3).plus(4, 2)
  expect schedule.moved(1, 5).deliveries
    == [Delivery { day: 4, cartons: 2 }, Delivery { day: 5, cartons: 3 }]
  expect schedule.moved(1, 4).deliveries == [Delivery { day: 4, cartons: 5 }]
}
