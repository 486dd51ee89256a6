import ./batch { Packing }
import ./fixtures { date, january, lot_of }

// Each lot is behind the one before it on one detail, though it may be ahead on a lesser one.
test "other ties go by leeway, supply, cartons, pack size, liters, store and the typed date" {
  first = lot_of(:saline, 10, "2027-01-04", "2028-12-31", timing: :can_wait)
  packed = Lot { ..first, packing: Packing { pack_size: 20, liters: 9, store: :cool } }
  small = Lot { ..first, packing: Packing { pack_size: 19, liters: 8, store: :cold } }
  lots: List<Lot> = [
    packed,
    Lot { ..packed, arrives: date("2027-01-05") },
    Lot { ..packed, packing: Packing { ..packed.packing, store: :cold } },
    Lot { ..packed, packing: Packing { ..packed.packing, liters: 10, store: :main } },
    small,
    Lot { ..packed, cartons: 9 },
    Lot { ..packed, supply: :pcr_tests, cartons: 11 },
    Lot { ..packed, supply: :gloves, timing: :flexible },
  ]

  expect in_order(lots.reversed(), january()) == lots
}

// The form's preview leaves out the lot number, and still has to agree with the card.
test "lots that differ only in their lot numbers stay in the order that they were typed" {
  lot = lot_of(:saline, 10, "2027-06-01", "2028-12-31")
  lots = [Lot { ..lot, code: "B" }, Lot { ..lot, id: 2, code: "A" }]
  expect in_order(lots, january()) == lots
}
