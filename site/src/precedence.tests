// Which lot goes first, as the page shows it. The order in which the donor types their lots only
// decides where each is listed.
import test_tabs { css }
import ./rules/fixtures { lot_of }
import ./rules/lot { Lot, Timing }
import ./visit { add_lot, fill_in, instructions, open_empty_page, open_in_both_orders, open_with }

with test_tabs

test "two lots that expire together get the same deliveries in either order, on cards that keep it" {
  fixed = lot_of(:pcr_tests, 280, "2027-06-15", "2028-12-31")
  waiting = lot_of(:pcr_tests, 450, "2027-07-15", "2028-12-31", timing: :can_wait)
  (tab, a, b) = open_in_both_orders(fixed, waiting, today: "2027-01-09")
  expect tab.texts(css(".headline")) == ["544 of your 730 cartons can be put to use."]
  expect instructions(tab)[a] == "Deliver 187 cartons on Jun 15, 2027."
  expect instructions(tab)[b] == "Deliver 187 cartons on Jan 3, 2028, then 170 on Jul 3, 2028."
}

// The ministry needs 40 cartons of dressings a month, so one of these meets all of that need.
fn dressings(timing: Timing) -> Lot {
  lot_of(:dressings, 120, "2027-06-01", "2027-08-31", timing: timing)
}

// The fixed lot goes first. February 1 would do as well for the other, but is further off.
test "a lot comes sooner if another has all the need on its date, whichever was entered first" {
  (tab, a, b) = open_in_both_orders(dressings(:flexible), dressings(:fixed))
  expect tab.texts(css(".headline")) == ["All 240 cartons can be put to use."]
  expect tab.texts(css(".summary dl > div"))
    == ["Useful on your dates 120", "Added by better dates 120", "Better kept back 0"]
  expect instructions(tab)[a] == "Deliver 120 cartons on Mar 1, 2027."
  expect instructions(tab)[b] == "Deliver 120 cartons on Jun 1, 2027."
  expect tab.count(css(".way-made")) == 0
}

test "of two lots that expire together and want the same need, the one that can't move gets it" {
  tab = open_with([dressings(:can_wait), dressings(:fixed)])
  expect tab.texts(css(".recommended")) == [
    "Keep it back Even one carton would expire before it was used up.",
    "Send it all Deliver 120 cartons on Jun 1, 2027.",
  ]
}

test "the final offer's rows for one day, and the forecast's first supply, go by the donor's order" {
  gloves = lot_of(:gloves, 5, "2027-09-01", "2028-12-31")
  saline = lot_of(:saline, 5, "2027-09-01", "2028-06-30")
  (tab, at, _) = open_in_both_orders(gloves, saline)
  titles: List<Text> = if at == 0 {
    ["Exam gloves", "IV saline"]
  } else {
    ["IV saline", "Exam gloves"]
  }

  expect tab.texts(css(".supplies [aria-pressed=true]")) == [titles[0]]
  tab.click("Final offer")
  expect tab.texts(css("tbody tr > :nth-child(2)")) == titles
}

test "a new lot that expires sooner gets the first call, in its preview too, but is listed second" {
  tab = open_empty_page(today: "2027-01-09")
  add_lot(tab, "Sterile dressings", 100, "2027-06-01", "2027-09-30")
  expect tab.texts(css(".headline")) == ["All 100 cartons can be put to use."]

  fill_in(tab, "Sterile dressings", 100, "2027-06-01", "2027-08-31")
  tab.type("It can arrive", "Only on that date")
  expect tab.texts(css("dialog .instruction")) == ["Deliver 100 cartons on Jun 1, 2027."]
  tab.click("Save lot")
  expect instructions(tab)
    == ["Deliver 60 cartons on Jun 1, 2027.", "Deliver 100 cartons on Jun 1, 2027."]

  tab.click("Final offer")
  expect tab.texts(css("tbody tr")) == [
    "Jun 1, 2027 Sterile dressings 60 24,000 Dry, below 35 °C Sep 30, 2027",
    "Jun 1, 2027 Sterile dressings 100 40,000 Dry, below 35 °C Aug 31, 2027",
  ]
}
