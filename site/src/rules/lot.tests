import ./fixtures { date, january, lot_of }

// The first and last days on which a lot could be delivered. Today is day 7.
fn window(arrives: Str, timing: Timing) -> (Int, Int)? {
  pledge = try lot_of(:gloves, 1, arrives, "9999-12-31", timing: timing).pledge(january())
  (pledge.earliest, pledge.latest)
}

test "a lot can only move as its donor allows" {
  expect window("2027-03-01", :fixed) == (59, 59)
  expect window("2027-03-01", :can_wait) == (59, 730)
  expect window("2027-03-01", :flexible) == (21, 730)
}

test "a donor may propose a date that's sooner than the usual notice" {
  expect window("2027-01-08", :flexible) == (7, 730)
}

test "a lot that can move is given 14 days once its date has passed, if it keeps that long" {
  timing = each(Timing.can_wait, :flexible)
  expect window("2027-01-07", timing) == (21, 730)
  expect lot_of(:gloves, 1, "2026-03-01", "2027-01-22", timing: timing).pledge(january())?.proposed
    == 21
  expect lot_of(:gloves, 1, "2026-03-01", "2027-01-21", timing: timing).pledge(january()) is none
}

test "a lot that can only arrive in the past or after the forecast can't be weighed" {
  expect window("2027-01-07", :fixed) is none
  expect window("2028-12-31", :fixed) == (730, 730)
  expect window("2029-01-01", :flexible) is none
}

// The notice is up on the weekend of January 23 and 24, which are days 22 and 23.
test "notice that's up on a weekend runs to the Monday, unless the donor typed a sooner date" {
  calendar = Calendar { today: date(each("2027-01-09", "2027-01-10")) }
  (typed, proposed, earliest) = each(
    ("2027-01-08", 24, 24),
    ("2027-01-23", 22, 22),
    ("2027-01-24", 23, 23),
    ("2027-01-30", 29, 24),
  )

  pledge = lot_of(:gloves, 1, typed, "2027-12-31", timing: :flexible).pledge(calendar)
  expect (pledge?.proposed, pledge?.earliest) == (proposed, earliest)
}

test "a lot whose date has passed is left out if it expires before that Monday" {
  saturday = Calendar { today: date("2027-01-09") }
  lot = lot_of(:gloves, 1, "2027-01-08", "2027-01-25", timing: :can_wait)
  expect lot.pledge(saturday)?.proposed == 24
  expect Lot { ..lot, expires: date("2027-01-24") }.pledge(saturday) is none
}
