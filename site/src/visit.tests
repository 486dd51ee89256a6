// What the page's tests share: opening it, filling in the form, and reading it back.
import clock { FakeClock }
import json
import test_tabs { BrowserTab, css, open_tab }
import ./rules/donation { Donation }
import ./rules/fixtures { date }
import ./rules/lot { Lot }
import ./rules/schedule { DeliveryLimit }

// Opens the page at noon. Most of the tests' figures were worked out for Friday, January 8, 2027.
pub fn open_page(today: Str = "2027-01-08") -> BrowserTab {
  noon = date(today).start_of_day() + 12h
  with Clock = (FakeClock { ms: noon.ms() }) { open_tab("/") }
}

pub fn open_empty_page(today: Str = "2027-01-08") -> BrowserTab {
  tab = open_page(today: today)
  tab.click("start your own offer")
  tab.click("Dismiss")
  tab
}

pub fn open_with(lots: [Lot], limit: DeliveryLimit = 2, today: Str = "2027-01-08") -> BrowserTab {
  var saved = Donation.empty()
  saved.add(lots)
  saved.delivery_limit = limit
  tab = open_page(today: today)
  tab.store(:local, "donation", json.encode(saved))
  tab
}

// The test runs once with each of these lots typed first. It gets the positions of their cards.
pub fn open_in_both_orders(
  one: Lot,
  other: Lot,
  today: Str = "2027-01-08",
) -> (BrowserTab, Int, Int) {
  if each(true, false) {
    (open_with([one, other], today: today), 0, 1)
  } else {
    (open_with([other, one], today: today), 1, 0)
  }
}

// Fills in the form for a lot with the supply's usual packing, and leaves it open.
pub fn fill_in(tab: BrowserTab, supply: Str, cartons: Int, arrives: Str, expires: Str) {
  tab.click("Add a lot")
  tab.type("Supply", supply)
  tab.type("Cartons", "{cartons}")
  tab.type("Arrival date", arrives)
  tab.type("Expiry date", expires)
}

pub fn add_lot(tab: BrowserTab, supply: Str, cartons: Int, arrives: Str, expires: Str) {
  fill_in(tab, supply, cartons, arrives, expires)
  tab.click("Save lot")
}

pub fn set_margin(tab: BrowserTab, choice: Str) { tab.type("Allow for slower use", choice) }

pub fn set_own_margin(tab: BrowserTab, supply: Str, choice: Str) {
  tab.click("Ministry's stock")
  tab.type("Margin for {supply}", choice)
}

// The deliveries that each card asks for.
pub fn instructions(tab: BrowserTab) -> List<Text> { tab.texts(css(".instruction")) }

// The final offer has to be showing.
pub fn copy_offer(tab: BrowserTab) -> Text {
  tab.click("Copy as text")
  tab.copied() else panic("nothing was copied")
}

pub fn copy_offer_lines(tab: BrowserTab) -> List<Text> {
  copy_offer(tab).lines().filter(line => not line.is_blank()).map(line => Text(line))
}
