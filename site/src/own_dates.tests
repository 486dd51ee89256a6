// Lots that can send more if one of their own deliveries has another date.
import test_tabs { css }
import ./rules/fixtures { lot_of }
import ./visit { instructions, open_with }

with test_tabs

// June 15 is the best single date, but it leaves little for a second delivery.
test "a lot gives up its best single date if two others take more" {
  kits = lot_of(:pcr_tests, 450, "2027-06-15", "2028-02-29", timing: :flexible)
  tab = open_with([kits], today: "2027-01-09")
  expect instructions(tab) == ["Deliver 168 cartons on Mar 1, 2027, then 173 on Oct 1, 2027."]

  tab.type("Deliveries for each lot", "Just one")
  expect instructions(tab) == ["Deliver 187 cartons on Jun 15, 2027."]

  tab.type("Deliveries for each lot", "Up to three")
  expect (tab.texts(css(".headline"))[0].cut(' ').0.to_int() else 0) >= 341
}

test "a lot's first delivery waits for a better date, beside another lot in the same store" {
  tab = open_with(
    [
      lot_of(:saline, 696, "2027-03-10", "2028-07-31", timing: :can_wait),
      lot_of(:rapid_tests, 52, "2027-02-15", "2028-03-31"),
    ],
    today: "2027-01-09",
  )

  expect tab.texts(css(".headline")) == ["730 of your 748 cartons can be put to use."]
  expect instructions(tab) == [
    "Deliver 284 cartons on Apr 1, 2027, then 394 on Jan 3, 2028.",
    "Deliver 52 cartons on Feb 15, 2027.",
  ]
}

test "a lot is split in three if the donor allows that, and its later rows say that they're moved" {
  kits = lot_of(:pcr_tests, 500, "2027-03-15", "2028-12-31", timing: :can_wait)
  tab = open_with([kits], today: "2027-01-09")
  tab.type("Deliveries for each lot", "Up to three")
  expect instructions(tab)
    == ["Deliver 182 cartons on Mar 15, 2027, then 187 on Nov 1, 2027, then 131 on Mar 1, 2028."]

  tab.click("Final offer")
  expect tab.texts(css("tbody tr > :first-child")) == [
    "Mar 15, 2027",
    "Nov 1, 2027 moved from Mar 15, 2027",
    "Mar 1, 2028 moved from Mar 15, 2027",
  ]
}
