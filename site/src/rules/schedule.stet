// What a donor could send from one lot, and the deliveries that are asked of them.
import ./batch { Batch, Cartons, Day, Packing }
import ./catalog { Supply }

// One lot as it's offered. The donor proposes to deliver it on the day `proposed`, and could on any
// day from `earliest` through `latest`.
pub data Pledge {
  lot: Int,
  supply: Supply,
  packing: Packing,
  cartons: Cartons,
  expires: Day,
  proposed: Day,
  earliest: Day,
  latest: Day,
} where 0 <= earliest <= proposed <= latest

pub data Delivery { day: Day, cartons: Cartons } where cartons > 0

pub fn Pledge.batch(self, day: Day, cartons: Cartons) -> Batch {
  Batch { source: :lot(@lot), packing: @packing, cartons, arrives: day, expires: @expires }
}

// The whole lot, on the day that the donor proposed.
pub fn Pledge.as_offered(self) -> Batch { @batch(@proposed, @cartons) }

pub type Schedule { pub readonly pledge: Pledge, pub readonly deliveries: List<Delivery> }
  // A donor is never asked for more cartons than they have, or for a day that they can't make.
  claim cartons_in(@deliveries) <= @pledge.cartons
  claim every delivery in @deliveries { @pledge.earliest <= delivery.day <= @pledge.latest }
  // The deliveries are in order, and no two are on one day.
  claim every later in 0..@deliveries.size {
    every sooner in 0..later { @deliveries[sooner].day < @deliveries[later].day }
  }

pub spec fn Schedule.delivers_on(self, day: Int) -> Bool {
  @deliveries.any(delivery => delivery.day == day)
}

pub spec fn cartons_in(deliveries: [Delivery]) -> Int {
  deliveries.sum(delivery => Int(delivery.cartons))
}

pub fn Schedule.empty(pledge: Pledge) -> Schedule { Schedule { pledge, deliveries: [] } }

pub fn Schedule.cartons(self) -> Cartons { @deliveries.sum(delivery => Int(delivery.cartons)) }

pub fn Schedule.cartons_left(self) -> Cartons { @pledge.cartons - @cartons() }

// Adds some cartons to the delivery on that day, or else makes one for them.
pub fn Schedule.plus(self, day: Day, cartons: Cartons) -> Schedule {
  require @pledge.earliest <= day <= @pledge.latest and cartons <= @cartons_left()
  claim result.pledge == @pledge
    and cartons_in(result.deliveries) == cartons_in(@deliveries) + cartons
  claim result.deliveries.size
    == @deliveries.size + if cartons == 0 or @delivers_on(day) { 0 } else { 1 }
  claim every other: Day {
    result.delivers_on(other) == (@delivers_on(other) or (other == day and cartons > 0))
  }

  var deliveries = copy @deliveries
  at = deliveries.find_where(delivery => delivery.day >= day) else deliveries.size
  if at < deliveries.size and deliveries[at].day == day {
    deliveries[at] = Delivery { day, cartons: deliveries[at].cartons + cartons }
  } else if cartons > 0 {
    deliveries.insert(at, Delivery { day, cartons })
  }

  Schedule { pledge: @pledge, deliveries }
}

// Moves the whole of one day's delivery to another day, where it joins any that's there.
pub fn Schedule.moved(self, from: Day, to: Day) -> Schedule {
  require @pledge.earliest <= to <= @pledge.latest
  claim result.pledge == @pledge and cartons_in(result.deliveries) == cartons_in(@deliveries)
  claim result.deliveries.size <= @deliveries.size
  claim every delivery in result.deliveries { delivery.day == to or @delivers_on(delivery.day) }

  var moved = Schedule.empty(@pledge)
  for delivery in @deliveries {
    moved = moved.plus(if delivery.day == from { to } else { delivery.day }, delivery.cartons)
  }

  moved
}

// The batches of one supply that these schedules bring.
pub fn gifts_of(schedules: [Schedule], supply: Supply) -> List<Batch> {
  claim result == brought_by(schedules, supply)

  var gifts = List<Batch>()
  for schedule in schedules {
    if schedule.pledge.supply != supply { continue }
    gifts += schedule.deliveries.map(
      delivery => schedule.pledge.batch(delivery.day, delivery.cartons)
    )
  }

  gifts
}

pub spec fn brought_by(schedules: [Schedule], supply: Supply) -> [Batch] {
  schedules.flat_map(schedule => if schedule.pledge.supply != supply {
    []
  } else {
    schedule.deliveries.map(delivery => schedule.pledge.batch(delivery.day, delivery.cartons))
  })
}

pub spec fn Schedule.units_of(self, supply: Supply) -> Int {
  if @pledge.supply != supply { return 0 }
  @deliveries.sum(delivery => delivery.cartons * @pledge.packing.pack_size)
}

pub proof fn units_brought(schedules: [Schedule], supply: Supply) {
  claim brought_by(schedules, supply).sum(batch => Int(batch.units()))
    == schedules.sum(schedule => schedule.units_of(supply))

  if schedules.size > 0 { units_brought(schedules[..schedules.size - 1], supply) }
}
