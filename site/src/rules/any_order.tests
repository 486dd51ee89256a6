// Offers that are full of ties, weighed in more than one order.
import random { Rng }
import ./assessment { Advice, Assessment }
import ./batch { Cartons, Packing }
import ./catalog { Store, Supply }
import ./fixtures { date, lot_of, weigh }
import ./lot { Lot, Timing }
import ./margins { Margins }
import ./schedule { Delivery, DeliveryLimit, Pledge, Schedule }

fn pick<T: Copy>(edit rng: Rng, choices: [T]) -> T { choices[rng.below(choices.size)] }

// Two of these dates have passed, and so are weighed as the same one. From the third, "Sooner or
// later" can't come any sooner.
const arrivals: List<Text> = ["2027-01-04", "2027-01-05", "2027-01-22", "2027-06-15", "2027-07-15"]

// The same lot with one detail drawn again, which may come out as it was.
fn varied(edit rng: Rng, lot: Lot) -> Lot {
  packing = lot.packing
  match rng.below(8) {
    0 => Lot { ..lot, supply: pick(edit rng, [Supply.pcr_tests, Supply.rapid_tests]) }
    1 => Lot { ..lot, cartons: 60 + 110 * rng.below(3) }
    2 => Lot { ..lot, packing: Packing { ..packing, pack_size: 50 + 50 * rng.below(3) } }
    3 => Lot { ..lot, packing: Packing { ..packing, liters: 4 + 4 * rng.below(3) } }
    4 => Lot { ..lot, packing: Packing { ..packing, store: pick(edit rng, Store.all) } }
    5 => Lot { ..lot, arrives: date(pick(edit rng, arrivals)) }
    6 => Lot { ..lot, expires: date(if rng.below(2) == 0 { "2027-12-31" } else { "2028-12-31" }) }
    else => Lot { ..lot, timing: pick(edit rng, Timing.all) }
  }
}

// Each lot differs from the one before in one detail at most.
fn tied_lots(edit rng: Rng) -> List<Lot> {
  var lot = lot_of(:pcr_tests, 170, "2027-06-15", "2028-12-31"), lots = List<Lot>()
  for _ in 0..12 { lot = varied(edit rng, lot) }
  for _ in 0..2 + rng.below(4) {
    lots.push(lot)
    lot = varied(edit rng, lot)
  }

  lots
}

// Ids are given out in the order that lots are typed.
fn as_typed(lots: [Lot]) -> List<Lot> {
  List.filled_by(lots.size, at => Lot { ..lots[at], id: at + 1, code: "L-{at + 1}" })
}

fn details(lot: Lot) -> Lot { Lot { ..lot, id: 0, code: "" } }

// All that a card says, with lots known only by their details.
fn card(found: Assessment, advice: Advice) -> (Advice, List<Delivery>, List<Lot>) {
  helped = advice.makes_way_for.filter_map(id => details(try found.advice_for(id)?.lot))
  nameless = Advice {
    ..advice,
    lot: details(advice.lot),
    schedule: Schedule.empty(Pledge { ..advice.schedule.pledge, lot: 0 }),
    makes_way_for: [],
  }

  (nameless, advice.schedule.deliveries, helped)
}

test "the same lots get the same advice, in whatever order they're typed" (
  seed: u64,
  limit: DeliveryLimit,
  has_margin: Bool,
) {
  var rng = random.new(seed)
  lots = tied_lots(edit rng)
  var shuffled = copy lots
  rng.shuffle(edit shuffled)

  margins = Margins { offer: if has_margin { 20 } else { 0 } }
  [one, other] = [lots, shuffled].map(order => {
    found = weigh(as_typed(order), limit: limit, margins: margins)
    found.advice.map(advice => card(found, advice))
  }) else panic("there are two")

  expect one.size == other.size
  for it in one {
    expect other.count(same => same == it) == one.count(same => same == it)
  }
}

// On any of these dates, one of these lots would fill the cold room.
fn rival(arrives: Str, timing: Timing, expires: Str = "2028-12-31") -> Lot {
  lot_of(:pcr_tests, 400, arrives, expires, timing: timing)
}

fn unmoved_cartons(lots: [Lot], at: Int) -> Cartons? {
  weigh(as_typed(lots), limit: 3).advice_for(at + 1)?.cartons_if_unmoved
}

test "the first call goes to the lot that expires first, or can't move, or is proposed earlier" {
  (first, second) = each(
    (rival("2027-07-15", :flexible, expires: "2028-12-30"), rival("2027-06-15", :fixed)),
    (rival("2027-07-15", :fixed), rival("2027-06-15", :can_wait)),
    (rival("2027-07-15", :fixed), rival("2027-06-15", :flexible)),
    (rival("2027-06-15", :fixed), rival("2027-07-15", :fixed)),
    (rival("2027-06-15", :flexible), rival("2027-07-15", :can_wait)),
    // A date that has passed counts as January 22.
    (rival("2027-01-21", :can_wait), rival("2027-01-04", :can_wait)),
  )

  alone = unmoved_cartons([first], 0)
  expect unmoved_cartons([first, second], 0) == alone
  expect unmoved_cartons([second, first], 1) == alone
  expect unmoved_cartons([second, first], 0) != unmoved_cartons([second], 0)
}
