// What a donor could send from one lot, and the deliveries that are asked of them.
import ./batch { Batch, Cartons, Day, Packing }
import ./catalog { Supply }
import ./queue

part schedule_proofs

// One lot as it's weighed. `proposed` is the day that the donor typed, or the soonest that they
// could make if that has passed. They could deliver on any day from `earliest` through `latest`.
pub data Pledge {
  lot: Int,
  supply: Supply,
  packing: Packing,
  cartons: Cartons,
  expires: Day,
  proposed: Day,
  earliest: Day,
  latest: Day,
} where 0 <= earliest <= proposed <= latest

pub data Delivery { day: Day, cartons: Cartons } where cartons > 0

// How many deliveries the donor is willing to make of one lot.
pub type DeliveryLimit = Int where 1 <= it <= 3

pub fn Pledge.batch(self, day: Day, cartons: Cartons) -> Batch {
  Batch { source: :lot(@lot), packing: @packing, cartons, arrives: day, expires: @expires }
}

// The whole lot, on the day that the donor proposed.
pub fn Pledge.as_offered(self) -> Batch { @batch(@proposed, @cartons) }

pub type Schedule { pub readonly pledge: Pledge, pub readonly deliveries: List<Delivery> }
  // A donor is never asked for more cartons than they have, or for a day that they can't make.
  claim cartons_in(@deliveries) <= @pledge.cartons
  claim every delivery in @deliveries { @pledge.earliest <= delivery.day <= @pledge.latest }
  // The deliveries are in order, and no two are on one day.
  claim are_in_order(@deliveries)
  claim @deliveries.size <= cartons_in(@deliveries)

spec fn are_in_order(deliveries: [Delivery]) -> Bool {
  every later in 0..deliveries.size {
    every sooner in 0..later { deliveries[sooner].day < deliveries[later].day }
  }
}

pub spec fn Schedule.delivers_on(self, day: Int) -> Bool {
  @deliveries.any(delivery => delivery.day == day)
}

pub spec fn cartons_on(deliveries: [Delivery], day: Int) -> Int {
  deliveries.sum(delivery => if delivery.day == day { Int(delivery.cartons) } else { 0 })
}

// Whether `fuller` brings at least as much of the same lot on every day.
pub spec fn Schedule.is_part_of(self, fuller: Schedule) -> Bool {
  @pledge == fuller.pledge and every day: Day {
    cartons_on(@deliveries, day) <= cartons_on(fuller.deliveries, day)
  }
}

pub spec fn are_part_of(schedules: [Schedule], fuller: [Schedule]) -> Bool {
  schedules.size == fuller.size
    and every at in 0..fuller.size { schedules[at].is_part_of(fuller[at]) }
}

pub spec fn cartons_in(deliveries: [Delivery]) -> Int {
  deliveries.sum(delivery => Int(delivery.cartons))
}

pub fn Schedule.empty(pledge: Pledge) -> Schedule { Schedule { pledge, deliveries: [] } }

pub fn Schedule.cartons(self) -> Cartons { @deliveries.sum(delivery => Int(delivery.cartons)) }

pub fn Schedule.cartons_left(self) -> Cartons { @pledge.cartons - @cartons() }

pub spec fn Schedule.donor_can_add(self, day: Int, cartons: Int) -> Bool {
  @pledge.earliest <= day <= @pledge.latest
    and 0 <= cartons <= @pledge.cartons - cartons_in(@deliveries)
}

// What `plus` gives, for claims about cartons that the code hasn't added.
pub spec fn Schedule.with_more(self, day: Day, cartons: Int) -> Schedule {
  opaque

  claim result.pledge == @pledge
  claim if cartons == 0 { result == self }
  claim if @donor_can_add(day, cartons) { result.is_more(self, day, cartons) }

  if cartons == 0 or not @donor_can_add(day, cartons) { return self }
  at = @deliveries.find_where(delivery => delivery.day >= day) else @deliveries.size
  if at < @deliveries.size and @deliveries[at].day == day {
    joined = Delivery { day, cartons: Cartons(@deliveries[at].cartons + cartons) }
    return Schedule { pledge: @pledge, deliveries: @deliveries.with_item_at(at, joined) }
  }

  added = Delivery { day, cartons: Cartons(cartons) }
  Schedule { pledge: @pledge, deliveries: @deliveries[..at] + [added] + @deliveries[at..] }
}

// Whether this is `before` with these cartons added on this day, and no other change.
spec fn Schedule.is_more(self, before: Schedule, day: Day, cartons: Int) -> Bool {
  cartons_in(@deliveries) == cartons_in(before.deliveries) + cartons
    and @deliveries.size
      == before.deliveries.size + (if cartons == 0 or before.delivers_on(day) { 0 } else { 1 })
    and (every other: Day {
      cartons_on(@deliveries, other)
        == cartons_on(before.deliveries, other) + if other == day { cartons } else { 0 }
    })
    and every other: Day {
      @delivers_on(other) == (before.delivers_on(other) or (other == day and cartons > 0))
    }
}

// Adds some cartons to the delivery on that day, or else makes one for them.
pub fn Schedule.plus(self, day: Day, cartons: Cartons) -> Schedule {
  require @pledge.earliest <= day <= @pledge.latest and cartons <= @cartons_left()
  claim result.pledge == @pledge and result.is_more(self, day, cartons)
  claim result == @with_more(day, cartons)

  var deliveries = copy @deliveries
  at = deliveries.find_where(delivery => delivery.day >= day) else deliveries.size
  if at < deliveries.size and deliveries[at].day == day {
    deliveries[at] = Delivery { day, cartons: deliveries[at].cartons + cartons }
  } else if cartons > 0 {
    deliveries.insert(at, Delivery { day, cartons })
  }

  Schedule { pledge: @pledge, deliveries }
}

// Moves the whole of one day's delivery to another day, where it joins any that's there.
pub fn Schedule.moved(self, from: Day, to: Day) -> Schedule {
  require @pledge.earliest <= to <= @pledge.latest
  claim result.pledge == @pledge and cartons_in(result.deliveries) == cartons_in(@deliveries)
  claim result.deliveries.size <= @deliveries.size
  claim every delivery in result.deliveries { delivery.day == to or @delivers_on(delivery.day) }

  var moved = Schedule.empty(@pledge)
  for delivery in @deliveries {
    moved = moved.plus(if delivery.day == from { to } else { delivery.day }, delivery.cartons)
  }

  moved
}

pub fn Schedule.keeps_its_day(self) -> Bool {
  @deliveries.all(delivery => delivery.day == @pledge.proposed)
}

// The same cartons, all on the day that the donor proposed.
pub fn Schedule.on_its_day(self) -> Schedule {
  claim result.pledge == @pledge and cartons_in(result.deliveries) == cartons_in(@deliveries)
  claim result.keeps_its_day() and result.deliveries.size <= 1

  Schedule.empty(@pledge).plus(@pledge.proposed, @cartons())
}

pub fn Schedule.without(self, day: Day) -> Schedule {
  claim result.is_part_of(self)

  Schedule { pledge: @pledge, deliveries: @deliveries.filter(delivery => delivery.day != day) }
}

// The batches of one supply that these schedules bring.
pub fn gifts_of(schedules: [Schedule], supply: Supply) -> List<Batch> {
  claim result == brought_by(schedules, supply)

  var gifts = List<Batch>()
  for schedule in schedules {
    if schedule.pledge.supply != supply { continue }
    gifts += schedule.deliveries.map(
      delivery => schedule.pledge.batch(delivery.day, delivery.cartons)
    )
  }

  gifts
}

pub spec fn brought_by(schedules: [Schedule], supply: Supply) -> [Batch] {
  schedules.flat_map(schedule => if schedule.pledge.supply != supply {
    []
  } else {
    schedule.deliveries.map(delivery => schedule.pledge.batch(delivery.day, delivery.cartons))
  })
}

pub spec fn Schedule.units_of(self, supply: Supply) -> Int {
  if @pledge.supply != supply { return 0 }
  @deliveries.sum(delivery => delivery.cartons * @pledge.packing.pack_size)
}
