// A lot's own dates, as the page shows them: moving it, splitting it, and the limit on splitting.
import test_tabs { css }
import ./rules/fixtures { lot_of }
import ./rules/lot { Lot }
import ./visit { instructions, open_page, open_with }

with test_tabs

// June 15 is the best single date, but it leaves little for a second delivery.
test "a lot gives up its best single date if two others take more" {
  kits = lot_of(:pcr_tests, 450, "2027-06-15", "2028-02-29", timing: :flexible)
  tab = open_with([kits], today: "2027-01-09")
  expect instructions(tab) == ["Deliver 168 cartons on Mar 1, 2027, then 173 on Oct 1, 2027."]

  tab.type("Deliveries for each lot", "Just one")
  expect instructions(tab) == ["Deliver 187 cartons on Jun 15, 2027."]

  tab.type("Deliveries for each lot", "Up to three")
  expect (tab.texts(css(".headline"))[0].cut(' ').0.to_int() else 0) >= 341
}

test "a lot's first delivery waits for a better date, beside another lot in the same store" {
  tab = open_with(
    [
      lot_of(:saline, 696, "2027-03-10", "2028-07-31", timing: :can_wait),
      lot_of(:rapid_tests, 52, "2027-02-15", "2028-03-31"),
    ],
    today: "2027-01-09",
  )

  expect tab.texts(css(".headline")) == ["730 of your 748 cartons can be put to use."]
  expect instructions(tab) == [
    "Deliver 284 cartons on Apr 1, 2027, then 394 on Jan 3, 2028.",
    "Deliver 52 cartons on Feb 15, 2027.",
  ]
}

test "a lot is split in three if the donor allows that, and its later rows say that they're moved" {
  kits = lot_of(:pcr_tests, 500, "2027-03-15", "2028-12-31", timing: :can_wait)
  tab = open_with([kits], today: "2027-01-09")
  tab.type("Deliveries for each lot", "Up to three")
  expect instructions(tab)
    == ["Deliver 182 cartons on Mar 15, 2027, then 187 on Nov 1, 2027, then 131 on Mar 1, 2028."]

  tab.click("Final offer")
  expect tab.texts(css("tbody tr > :first-child")) == [
    "Mar 15, 2027",
    "Nov 1, 2027 moved from Mar 15, 2027",
    "Mar 1, 2028 moved from Mar 15, 2027",
  ]
}

test "a lot isn't split if the donor will only make one delivery, and that's remembered" {
  tab = open_page()
  tab.type("Deliveries for each lot", "Just one")
  tab.reload()

  // The cold room takes 187 cartons at most, which is too few more than 182 to move the date for.
  expect instructions(tab).has("Deliver 182 cartons on Mar 15, 2027.")
}

// The useful cartons, as the page shows them for each choice of deliveries in turn.
fn totals_for(lots: [Lot]) -> List<Int> {
  tab = open_with(lots)
  ["Just one", "Up to two", "Up to three"].map(choice => {
    tab.type("Deliveries for each lot", choice)
    tab.texts(css(".headline"))[0].cut(' ').0.to_int() else panic("a count comes first")
  })
}

test "allowing a second delivery doesn't lower the total" {
  totals = totals_for([
    lot_of(:pcr_tests, 333, "2027-03-23", "2029-01-31"),
    lot_of(:pcr_tests, 305, "2027-03-24", "2028-04-30", timing: :can_wait),
  ])

  expect totals[0] >= 367
  expect totals == totals.sorted()
}

test "allowing a third delivery doesn't lower the total" {
  totals = totals_for([
    lot_of(:pcr_tests, 318, "2027-03-29", "2028-12-31"),
    lot_of(:pcr_tests, 386, "2027-05-06", "2028-08-31", timing: :can_wait),
  ])

  expect totals[0] >= 374 and totals[1] >= 428
  expect totals == totals.sorted()
}
