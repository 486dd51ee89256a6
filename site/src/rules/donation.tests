import ./fixtures { january, lot_of }

fn ids(donation: Donation) -> List<Int> { donation.lots.map(lot => lot.id) }

test "removed lots go back in their places, once, and their ids aren't given out meanwhile" {
  var donation = Donation.example(january())
  removed = donation.remove([2, 5])
  donation.add([removed[0]])
  expect ids(donation) == [1, 3, 4, 6]

  donation.restore(removed)
  donation.restore(removed)
  expect ids(donation) == [1, 2, 3, 4, 5, 6]
}

test "a change to a lot that has gone puts it back" {
  var donation = Donation.example(january())
  donation.put(Lot { ..donation.remove([2])[0], cartons: 9 })
  expect ids(donation) == [1, 2, 3, 4, 5] and donation.lots[1].cartons == 9
}

test "an offer holds twenty lots, and no more" {
  lot = lot_of(:gloves, 1, "2027-03-01", "2027-09-30")
  var donation = Donation {}
  donation.add(List.filled(20, lot))
  expect donation.add([lot]) fails TooManyLots {}

  removed = donation.remove([1])
  donation.add([lot])
  expect donation.restore(removed) fails TooManyLots {}
}

test "Undo needs no room for a lot that's already back" {
  var donation = Donation {}
  donation.add(List.filled(20, lot_of(:gloves, 1, "2027-03-01", "2027-09-30")))
  removed = donation.remove([1, 2])
  donation.put(Lot { ..removed[0], cartons: 9 })
  donation.restore(removed)
  expect donation.lots.size == 20 and donation.lots[0].cartons == 9
}

test "an offer that was saved with the old flag for the example still reads" {
  text =
    json.encode(Donation.example(january())).replace(`"next_id"`, `"is_example":true,"next_id"`)
  expect json.try_decode<Donation>(text) == Donation.example(january())
}

test "a saved offer reads back, unless two of its lots share an id" {
  text = json.encode(Donation.example(january()))
  expect json.try_decode<Donation>(text) == Donation.example(january())
  expect json.try_decode<Donation>(text.replace(`"id":2`, `"id":1`)) is none
}

test "an offer that was saved before there were margins reads, with none" {
  text = `{"lots":[{"id":3,"supply":"saline","code":"","packing":{"pack_size":20,"liters":16,"store":"cool"},"cartons":5,"arrives":"2027-06-01","expires":"2028-08-31","timing":"fixed"}],"next_id":4,"delivery_limit":1,"donor":"","contact":""}`
  saved = json.decode<Donation>(text)
  expect saved.lots == [lot_of(:saline, 5, "2027-06-01", "2028-08-31", id: 3)]
  expect saved.margins == Margins { offer: 0, own: Map() }
}

test "margins read back, unless one isn't among the choices" {
  var saved = Donation.empty()
  saved.margins.offer = 30
  saved.margins.set_own(:saline, 0)
  text = json.encode(saved)
  expect json.try_decode<Donation>(text) == saved
  expect json.try_decode<Donation>(text.replace(":30", each(":-10", ":35", ":60"))) is none
}
