import random { Rng }
import ./assessment { Advice, Assessment }
import ./batch { Cartons, Packing }
import ./catalog { Store, Supply }
import ./fixtures { date, january, lot_of, weigh }
import ./lot { Timing }
import ./margins { Margins }
import ./schedule { Delivery, DeliveryLimit, Pledge, Schedule }

// Ids are given out in the order that lots are typed.
fn as_typed(lots: [Lot]) -> List<Lot> {
  List.filled_by(lots.size, at => Lot { ..lots[at], id: at + 1, code: "L-{at + 1}" })
}

// On any of these dates, one of these lots would fill the cold room.
fn rival(arrives: Str, timing: Timing, expires: Str = "2028-12-31") -> Lot {
  lot_of(:pcr_tests, 400, arrives, expires, timing: timing)
}

fn unmoved_cartons(lots: [Lot], at: Int) -> Cartons? {
  weigh(as_typed(lots), limit: 3).advice_for(at + 1)?.cartons_if_unmoved
}

test "the first call goes to the lot that expires first, or can't move, or is proposed earlier" {
  (first, second) = each(
    (rival("2027-07-15", :flexible, expires: "2028-12-30"), rival("2027-06-15", :fixed)),
    (rival("2027-07-15", :fixed), rival("2027-06-15", :can_wait)),
    (rival("2027-07-15", :fixed), rival("2027-06-15", :flexible)),
    (rival("2027-06-15", :fixed), rival("2027-07-15", :fixed)),
    (rival("2027-06-15", :flexible), rival("2027-07-15", :can_wait)),
    // A date that has passed counts as January 22.
    (rival("2027-01-21", :can_wait), rival("2027-01-04", :can_wait)),
  )

  alone = unmoved_cartons([first], 0)
  expect unmoved_cartons([first, second], 0) == alone
  expect unmoved_cartons([second, first], 1) == alone
  expect unmoved_cartons([second, first], 0) != unmoved_cartons([second], 0)
}

// Each lot is behind the one before it on one detail, though it may be ahead on a lesser one.
test "other ties go by leeway, supply, cartons, pack size, liters, store and the typed date" {
  first = lot_of(:saline, 10, "2027-01-04", "2028-12-31", timing: :can_wait)
  packed = Lot { ..first, packing: Packing { pack_size: 20, liters: 9, store: :cool } }
  small = Lot { ..first, packing: Packing { pack_size: 19, liters: 8, store: :cold } }
  lots: List<Lot> = [
    packed,
    Lot { ..packed, arrives: date("2027-01-05") },
    Lot { ..packed, packing: Packing { ..packed.packing, store: :cold } },
    Lot { ..packed, packing: Packing { ..packed.packing, liters: 10, store: :main } },
    small,
    Lot { ..packed, cartons: 9 },
    Lot { ..packed, supply: :pcr_tests, cartons: 11 },
    Lot { ..packed, supply: :gloves, timing: :flexible },
  ]

  expect in_order(lots.reversed(), january()) == lots
}

// The form's preview leaves out the lot number, and still has to agree with the card.
test "lots that differ only in their lot numbers stay in the order that they were typed" {
  lot = lot_of(:saline, 10, "2027-06-01", "2028-12-31")
  lots = [Lot { ..lot, code: "B" }, Lot { ..lot, id: 2, code: "A" }]
  expect in_order(lots, january()) == lots
}

fn pick<T: Copy>(edit rng: Rng, choices: [T]) -> T { choices[rng.below(choices.size)] }

// Two of these dates have passed, and so are weighed as the same one. From the third, "Sooner or
// later" can't come any sooner.
const arrivals: List<Text> = ["2027-01-04", "2027-01-05", "2027-01-22", "2027-06-15", "2027-07-15"]

// The same lot with one detail drawn again, which may come out as it was.
fn varied(edit rng: Rng, lot: Lot) -> Lot {
  packing = lot.packing
  match rng.below(8) {
    0 => Lot { ..lot, supply: pick(edit rng, [Supply.pcr_tests, Supply.rapid_tests]) }
    1 => Lot { ..lot, cartons: 60 + 110 * rng.below(3) }
    2 => Lot { ..lot, packing: Packing { ..packing, pack_size: 50 + 50 * rng.below(3) } }
    3 => Lot { ..lot, packing: Packing { ..packing, liters: 4 + 4 * rng.below(3) } }
    4 => Lot { ..lot, packing: Packing { ..packing, store: pick(edit rng, Store.all) } }
    5 => Lot { ..lot, arrives: date(pick(edit rng, arrivals)) }
    6 => Lot { ..lot, expires: date(if rng.below(2) == 0 { "2027-12-31" } else { "2028-12-31" }) }
    else => Lot { ..lot, timing: pick(edit rng, Timing.all) }
  }
}

// An offer that's full of ties. Each lot differs from the one before in one detail at most.
fn tied_lots(edit rng: Rng) -> List<Lot> {
  var lot = lot_of(:pcr_tests, 170, "2027-06-15", "2028-12-31"), lots = List<Lot>()
  for _ in 0..12 { lot = varied(edit rng, lot) }
  for _ in 0..2 + rng.below(4) {
    lots.push(lot)
    lot = varied(edit rng, lot)
  }

  lots
}

fn nameless_lot(lot: Lot) -> Lot { Lot { ..lot, id: 0, code: "" } }

// All that a card says, with lots known only by their details.
fn card(found: Assessment, advice: Advice) -> (Advice, List<Delivery>, List<Lot>) {
  helped = advice.makes_way_for.filter_map(id => nameless_lot(try found.advice_for(id)?.lot))
  nameless = Advice {
    ..advice,
    lot: nameless_lot(advice.lot),
    schedule: Schedule.empty(Pledge { ..advice.schedule.pledge, lot: 0 }),
    makes_way_for: [],
  }

  (nameless, advice.schedule.deliveries, helped)
}

test "the same lots get the same advice, in whatever order they're typed" (
  seed: u64,
  limit: DeliveryLimit,
  has_margin: Bool,
) {
  var rng = random.new(seed)
  lots = tied_lots(edit rng)
  var shuffled = copy lots
  rng.shuffle(edit shuffled)

  margins = Margins { offer: if has_margin { 20 } else { 0 } }
  [one, other] = [lots, shuffled].map(order => {
    found = weigh(as_typed(order), limit: limit, margins: margins)
    found.advice.map(advice => card(found, advice))
  }) else panic("there are two")

  expect one.size == other.size
  for it in one {
    expect other.count(same => same == it) == one.count(same => same == it)
  }
}
