// Offers whose lots want the same shelves at the same time.
import json
import test_tabs { BrowserTab, css }
import ./rules/donation { Donation }
import ./rules/fixtures { date, lot_of }
import ./rules/lot { Lot }
import ./rules/planner { DeliveryLimit }
import ./visit { open_page }

with test_tabs

fn open_with(lots: [Lot], limit: DeliveryLimit = 2) -> BrowserTab {
  var saved = Donation.empty()
  saved.add(lots)
  saved.delivery_limit = limit
  tab = open_page()
  tab.store(:local, "donation", json.encode(saved))
  tab
}

fn kits_a() -> Lot {
  Lot { ..lot_of(:pcr_tests, 120, "2027-02-15", "2028-12-31"), code: "A" }
}

fn kits_b() -> Lot {
  Lot { ..lot_of(:pcr_tests, 130, "2027-02-15", "2028-06-30", timing: :can_wait), code: "B" }
}

test "a lot that can wait makes way for one that can't, whichever was entered first" {
  (a, b) = each((0, 1), (1, 0))
  tab = open_with(if a < b { [kits_a(), kits_b()] } else { [kits_b(), kits_a()] })
  expect tab.texts(css(".headline")) == ["All 250 cartons can be put to use."]
  expect tab.texts(css(".summary dl > div"))
    == ["Useful on your dates 148", "Added by better dates 102", "Better kept back 0"]
  expect tab.texts(css(".instruction"))[a] == "Deliver 120 cartons on Feb 15, 2027."
  expect tab.texts(css(".instruction"))[b] == "Deliver 130 cartons on Jun 1, 2027."
}

test "a lot makes way for one of another supply" {
  tab = open_with([
    lot_of(:dressings, 374, "2027-02-16", "2028-07-31"),
    lot_of(:gloves, 400, "2027-03-14", "2028-01-31", timing: :can_wait),
  ])

  expect tab.texts(css(".headline")) == ["All 774 cartons can be put to use."]
  expect tab.texts(css(".instruction"))
    == ["Deliver 374 cartons on Feb 16, 2027.", "Deliver 400 cartons on May 1, 2027."]
}

test "a lot waits no longer than lets all of it be used" {
  tab = open_with([kits_a(), Lot { ..kits_b(), expires: date("2027-09-30") }], limit: 1)
  expect tab.texts(css(".instruction"))
    == ["Deliver 71 cartons on Feb 15, 2027.", "Deliver 130 cartons on Apr 1, 2027."]
  expect tab.texts(css(".summary .kept")) == ["Better kept back 49"]
}

test "of the dates that gain most, the nearest to the proposed one is taken" {
  gloves = lot_of(:gloves, 600, "2027-02-15", "2028-10-31")
  respirators = lot_of(:respirators, 150, "2027-02-15", "2028-06-30", timing: :can_wait)
  expect open_with([gloves, respirators], limit: 1).texts(css(".instruction"))
    == ["Deliver 531 cartons on Feb 15, 2027.", "Deliver 150 cartons on May 1, 2027."]
}

test "a lot whose date is fixed doesn't make way" {
  tab = open_with([kits_a(), Lot { ..kits_b(), timing: :fixed }])
  expect tab.texts(css(".recommended")) == [
    "Send part Deliver 18 cartons on Feb 15, 2027. One more carton wouldn't fit in the cold room on Feb 15, 2027.",
    "Send it all Deliver 130 cartons on Feb 15, 2027.",
  ]
}

test "no lot makes way when both fit" {
  tab = open_with([Lot { ..kits_a(), cartons: 18 }, kits_b()])
  expect tab.texts(css(".recommended")) == [
    "Send it all Deliver 18 cartons on Feb 15, 2027.",
    "Send it all Deliver 130 cartons on Feb 15, 2027.",
  ]
}
