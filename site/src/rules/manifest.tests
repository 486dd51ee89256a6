import ./fixtures { january, lot_of, weigh }
import ./full_offers { Style, draw_offer }
import ./schedule { DeliveryLimit }

fn read_back(lots: [Lot]) -> List<List<Text>> {
  csv.rows(as_csv(shipments(weigh(lots, limit: 3))), ',').map(row => row.map(csv.unescape_formula))
}

test "the CSV has headings even if there's nothing to deliver" {
  expect as_csv([])
    == "\u{feff}Deliver on,Supply,Lot number,Cartons,Units per carton,Units,Storage,Expiry date\r\n"
}

test "an awkward lot number stays in its own cell" {
  code = each("", "007", `A,"B"`, "A\r\nB", "=1+1", "'-1", "批号")
  lot = Lot { ..lot_of(:dressings, 130, "2027-06-01", "2027-08-31"), code }
  expect read_back([lot])[1..] == [
    [
      "2027-06-01",
      "Sterile dressings",
      code,
      "120",
      "400",
      "48000",
      "Dry, below 35 °C",
      "2027-08-31",
    ],
  ]
}

// The ministry has more of these than it can use before September, so the first lot isn't wanted.
test "a lot that's left out, or not wanted, has no row and shifts no other's" {
  lots = [
    lot_of(:rapid_tests, 20, "2027-06-01", "2027-08-31", id: 1),
    lot_of(:gloves, 9, "2027-01-07", "2028-01-01", id: 2),
    lot_of(:gloves, 7, "2027-09-01", "2028-06-01", id: 3),
    lot_of(:dressings, 5, "2027-06-01", "2027-08-31", id: 4),
  ]

  expect shipments(weigh(lots, limit: 3)).map(it => (it.lot_id, it.cartons)) == [(4, 5), (3, 7)]
}

// Today is January 8, and every day sooner would let more of this lot be used.
test "a lot that's brought forward still has 14 days' notice" {
  lot = lot_of(:dressings, 300, "2027-03-15", "2027-03-31", timing: :flexible)
  expect shipments(weigh([lot], limit: 3)).map(it => "{it.date}") == ["2027-01-22"]
}

type DaysLater = Int where 0 <= it <= 400

// This is the ministry's side: it has only the CSV, and goes by real dates.
test "a saved offer can be reopened on any day, and its CSV keeps to what the donor entered" (
  style: Style,
  seed: u64,
  later: DaysLater,
  limit: DeliveryLimit,
) {
  today = january().today.plus_days(later) else panic("that's a date")
  (calendar, lots) = (Calendar { today }, draw_offer(style, seed)[..6])
  found = weigh(lots, limit: limit, calendar: calendar)
  rows = csv.rows(as_csv(shipments(found)), ',')[1..]

  // Notice that would be up on a weekend runs to the Monday.
  notice = if today.weekday() <= 5 { 14 } else { 22 - today.weekday() }
  for lot in lots {
    its_rows = rows.filter(row => row[2] == lot.code)
    has_passed = lot.arrives < today
    is_left_out =
      has_passed and (lot.timing == :fixed or time.days_between(today, lot.expires) < notice)
    expect (found.advice_for(lot.id) is none) == is_left_out
    expect its_rows.size <= if is_left_out { 0 } else { Int(limit) }
    expect its_rows.sum(row => row[3].to_int() else panic("that's a count")) <= lot.cartons
    for row in its_rows {
      date = Date.parse(row[0]) else panic("that's a date")
      expect today <= date and date <= lot.expires and date <= calendar.last_date()
      if date != lot.arrives { expect lot.timing != :fixed and date.weekday() <= 5 }
      if has_passed { expect time.days_between(today, date) >= 14 }
      if date < lot.arrives {
        expect lot.timing == :flexible and time.days_between(today, date) >= 14
      }
    }
  }
}
