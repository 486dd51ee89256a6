// What follows about the batches that schedules bring.
part of schedule

pub proof fn units_brought(schedules: [Schedule], supply: Supply) {
  claim brought_by(schedules, supply).sum(batch => Int(batch.units()))
    == schedules.sum(schedule => schedule.units_of(supply))

  if schedules.size > 0 { units_brought(schedules[..schedules.size - 1], supply) }
}

// Schedules with fewer cartons bring the same batches in the same order, cut down or left out.
pub proof fn brings_less(schedules: [Schedule], fuller: [Schedule], supply: Supply) {
  require are_part_of(schedules, fuller)
  claim queue.is_within(brought_by(schedules, supply), brought_by(fuller, supply))
  decreases fuller.size

  if fuller.size > 0 {
    last = fuller.size - 1
    brings_less(schedules[..last], fuller[..last], supply)
    delivers_less(fuller[last].pledge, schedules[last].deliveries, fuller[last].deliveries)
    (few, many) = (brought_by([schedules[last]], supply), brought_by([fuller[last]], supply))
    queue.within_joined(
      brought_by(schedules[..last], supply),
      brought_by(fuller[..last], supply),
      few,
      many,
    )
  }
}

proof fn delivers_less(pledge: Pledge, few: [Delivery], many: [Delivery]) {
  require are_in_order(few) and are_in_order(many)
  require every day: Day { cartons_on(few, day) <= cartons_on(many, day) }
  claim queue.is_within(
    few.map(delivery => pledge.batch(delivery.day, delivery.cartons)),
    many.map(delivery => pledge.batch(delivery.day, delivery.cartons)),
  )
  decreases many.size

  if few.last() is some(piece) {
    ahead = few[..few.size - 1]
    prove cartons_on(ahead, piece.day) == 0 and cartons_on(few, piece.day) == piece.cartons
    if many.last() is some(whole) {
      rest = many[..many.size - 1]

      if piece.day == whole.day {
        delivers_less(pledge, ahead, rest)
      } else {
        delivers_less(pledge, few, rest)
      }
    }
  }
}
