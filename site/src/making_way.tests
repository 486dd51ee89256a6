// Making way, as the page shows it: a lot moves to free the shelves or the need for another.
import test_tabs { css }
import ./rules/fixtures { date, lot_of }
import ./rules/lot { Lot }
import ./visit { instructions, open_in_both_orders, open_with }

with test_tabs

fn kits_a() -> Lot {
  Lot { ..lot_of(:pcr_tests, 120, "2027-02-15", "2028-12-31"), code: "A" }
}

fn kits_b() -> Lot {
  Lot { ..lot_of(:pcr_tests, 130, "2027-02-15", "2028-06-30", timing: :can_wait), code: "B" }
}

test "a lot that can wait makes way for one that can't, whichever was entered first" {
  (tab, a, b) = open_in_both_orders(kits_a(), kits_b())
  expect tab.texts(css(".headline")) == ["All 250 cartons can be put to use."]
  expect tab.texts(css(".summary dl > div"))
    == ["Useful on your dates 148", "Added by better dates 102", "Better kept back 0"]
  expect tab.texts(css(".recommended"))[a] == "Send it all Deliver 120 cartons on Feb 15, 2027."
  expect tab.texts(css(".recommended"))[b]
    == "Send it all, on another date Deliver 130 cartons on Jun 1, 2027. This timing lets more of PCR test kits A be used."
}

test "a lot makes way for one of another supply" {
  tab = open_with([
    lot_of(:dressings, 374, "2027-02-16", "2028-07-31"),
    lot_of(:gloves, 400, "2027-03-14", "2028-01-31", timing: :can_wait),
  ])

  expect tab.texts(css(".headline")) == ["All 774 cartons can be put to use."]
  expect instructions(tab)
    == ["Deliver 374 cartons on Feb 16, 2027.", "Deliver 400 cartons on May 3, 2027."]
  expect tab.texts(css(".way-made"))
    == ["This timing lets more of Sterile dressings (374 cartons, expiring Jul 31, 2028) be used."]
}

test "a lot waits no longer than lets all of it be used" {
  tab = open_with([kits_a(), Lot { ..kits_b(), expires: date("2027-09-30") }], limit: 1)
  expect instructions(tab)
    == ["Deliver 71 cartons on Feb 15, 2027.", "Deliver 130 cartons on Apr 1, 2027."]
  expect tab.texts(css(".summary .kept")) == ["Better kept back 49"]
}

// With 120 cartons of respirators, June 1 and July 1 would do as well as May 3.
test "of the dates that gain most, the nearest to the proposed one is taken" {
  gloves = lot_of(:gloves, 600, "2027-02-15", "2028-10-31")
  (cartons, useful) = each((120, 571), (150, 534))
  respirators = lot_of(:respirators, cartons, "2027-02-15", "2028-06-30", timing: :can_wait)
  expect instructions(open_with([gloves, respirators], limit: 1))
    == ["Deliver {useful} cartons on Feb 15, 2027.", "Deliver {cartons} cartons on May 3, 2027."]
}

test "a lot whose date is fixed doesn't make way" {
  tab = open_with([kits_a(), Lot { ..kits_b(), timing: :fixed }])
  expect tab.texts(css(".recommended")) == [
    "Send part Deliver 18 cartons on Feb 15, 2027. One more carton wouldn't fit in the cold room on Feb 15, 2027.",
    "Send it all Deliver 130 cartons on Feb 15, 2027.",
  ]
}

test "no lot makes way when both fit" {
  tab = open_with([Lot { ..kits_a(), cartons: 18 }, kits_b()])
  expect tab.texts(css(".recommended")) == [
    "Send it all Deliver 18 cartons on Feb 15, 2027.",
    "Send it all Deliver 130 cartons on Feb 15, 2027.",
  ]
}

test "a lot that's moved twice names both lots, and tells apart two that share a number" {
  sooner = Lot { ..kits_a(), cartons: 30, expires: date("2028-11-30") }
  tab = open_with([sooner, Lot { ..kits_a(), cartons: 90 }, kits_b()])
  expect tab.texts(css(".way-made")) == [
    "This timing lets more of PCR test kits A (30 cartons, expiring Nov 30, 2028) and PCR test kits A (90 cartons, expiring Dec 31, 2028) be used.",
  ]
}

test "the preview says who a new lot would make way for, and it goes back once that lot has gone" {
  tab = open_with([kits_a()])
  visit.fill_in(tab, "PCR test kits", 130, "2027-02-15", "2028-06-30")
  expect tab.texts(css("dialog .way-made")) == ["This timing lets more of PCR test kits A be used."]
  tab.click("Save lot")
  tab.click("Remove PCR test kits A")
  expect tab.texts(css(".recommended")) == ["Send it all Deliver 130 cartons on Feb 15, 2027."]
}

// The cold room has space for 148 cartons on February 15, so every one of them has to move.
test "nineteen lots can all make way for the twentieth" {
  tab = open_with(
    [Lot { ..kits_a(), cartons: 50_000 }] + List.filled(19, Lot { ..kits_b(), cartons: 7 }),
    limit: 3,
  )
  expect instructions(tab)[0] == "Deliver 148 cartons on Feb 15, 2027."
  expect tab.count(css(".way-made")) == 19
}

// The ministry needs 40 cartons of dressings a month, and its own can wait until December.
fn dressings_a() -> Lot {
  Lot { ..lot_of(:dressings, 120, "2027-06-01", "2027-08-31", timing: :flexible), code: "A" }
}

fn dressings_b() -> Lot {
  Lot { ..lot_of(:dressings, 200, "2027-06-01", "2027-10-31"), code: "B" }
}

test "a lot makes way for one that expires later, and that only gets the need it leaves" {
  (tab, a, b) = open_in_both_orders(dressings_a(), dressings_b())
  expect tab.texts(css(".headline")) == ["All 320 cartons can be put to use."]
  expect tab.texts(css(".summary dl > div"))
    == ["Useful on your dates 200", "Added by better dates 120", "Better kept back 0"]
  expect tab.texts(css(".recommended"))[a]
    == "Send it all, on another date Deliver 120 cartons on Mar 1, 2027. This timing lets more of Sterile dressings B be used."
  expect tab.texts(css(".recommended"))[b] == "Send it all Deliver 200 cartons on Jun 1, 2027."
}

test "a lot that could only make way by coming sooner stays, if its donor ruled that out" {
  tab = open_with([Lot { ..dressings_a(), timing: :can_wait }, dressings_b()])
  expect tab.texts(css(".recommended")) == [
    "Send it all Deliver 120 cartons on Jun 1, 2027.",
    "Send part Deliver 80 cartons on Jun 1, 2027. One more carton would expire before it was used up.",
  ]
}
