import ./fixtures { date, january, lot_of }

fn sound() -> Entry { Entry.of(lot_of(:gloves, 5, "2027-03-01", "2027-09-30")) }

fn wrong_fields(entry: Entry) -> List<Field> {
  entry.problems(january()).map(problem => problem.field)
}

test "a lot comes back from its entry unchanged" {
  lot = Lot { ..lot_of(:saline, 5, "2027-03-01", "2027-09-30", timing: :flexible), code: "A-1" }
  expect Entry.of(lot).lot(lot.id, january()) == lot
}

test "counts have to be from one to their limits" {
  expect wrong_fields(Entry { ..sound(), cartons: 50_000, pack_size: 20_000, liters: 2_000 }) == []
  expect wrong_fields(Entry { ..sound(), cartons: 50_001, pack_size: 0, liters: -3 })
    == [:cartons, :pack_size, :liters]
}

test "a lot may arrive from today to the forecast's last day, and may expire on that same day" {
  day = date(each("2027-01-08", "2028-12-31"))
  expect wrong_fields(Entry { ..sound(), arrives: day, expires: day }) == []
}

test "dates that make no sense are each pointed out" {
  expect wrong_fields(Entry { ..sound(), arrives: date("2027-01-07") }) == [:arrives]
  expect wrong_fields(Entry { ..sound(), expires: date("2027-02-28") }) == [:expires]
  expect wrong_fields(Entry { ..sound(), arrives: date("2029-01-01"), expires: date("2030-01-01") })
    == [:arrives]
}

test "a new supply brings its usual packing, but leaves what the donor typed" {
  var entry = Entry { ..Entry.blank(:gloves), pack_size: 77, entered: Set.of([Part.pack_size]) }
  entry.change_supply(:pcr_tests)
  expect entry.pack_size == 77 and entry.liters == 8 and entry.store == :cold
}

test "any entry either has problems, or gives a lot that can be weighed" (entry: Entry) {
  expect (entry.lot(1, january())?.pledge(january()) is none) == (wrong_fields(entry).size > 0)
}
