import json
import test_tabs { BrowserTab, css, wait }
import ./rules/donation { Donation }
import ./rules/fixtures { lot_of }
import ./rules/full_offers
import ./rules/lot { Lot }
import ./rules/planner { DeliveryLimit }
import ./visit { open_page }

with test_tabs

fn open_with(lots: [Lot], limit: DeliveryLimit = 2) -> BrowserTab {
  var saved = Donation.empty()
  saved.add(lots)
  saved.delivery_limit = limit
  tab = open_page()
  tab.store(:local, "donation", json.encode(saved))
  tab
}

// Each lot has ten cartons of dressings, and the ministry needs 120 in all while they're in date.
fn open_with_lots(count: Size) -> BrowserTab {
  open_with(List.filled(count, lot_of(:dressings, 10, "2027-06-01", "2027-08-31")))
}

// test/browser_time.mjs times this test, and finds it by its title.
test "the slowest offer is weighed and shown" {
  set_time_limit(120s)
  tab = open_with(full_offers.slowest_offer(:one_supply), limit: 3)
  expect tab.count(css(".lot .recommended")) == 20
}

test "a full offer takes no more lots" {
  tab = open_with_lots(20)
  expect tab.texts(css(".headline")) == ["120 of your 200 cartons can be put to use."]
  expect tab.is_disabled("Add a lot")
    and tab.is_visible("That's as many lots as one offer can have.")
}

test "in a long offer the preview catches up once the typing pauses, and saving needn't wait" {
  tab = open_with_lots(9)
  visit.fill_in(tab, "Sterile dressings", 5, "2027-06-01", "2027-08-31")
  tab.type("Cartons", "50")
  wait(1s)
  expect tab.texts(css("dialog .instruction")) == ["Deliver 30 cartons on Jun 1, 2027."]

  tab.type("Cartons", "7")
  tab.click("Save lot")
  expect tab.texts(css(".headline")) == ["All 97 cartons can be put to use."]
}
