import test_tabs { BrowserTab, css }
import ./rules/catalog { Supply }
import ./rules/fixtures { lot_of }
import ./visit { add_lot, instructions, open_page, open_with, set_margin, set_own_margin }

with test_tabs

const blame = "The margin for slower use holds this lot back: at the ministry's forecast, more of it could be sent."
const no_cost = "The margin for slower use costs nothing."

fn figures(tab: BrowserTab) -> List<Text> { tab.texts(css(".summary dd")) }

fn cost_shown(tab: BrowserTab) -> List<Text> { tab.texts(css(".summary .cost")) }

test "the page says what a margin costs, and a lot that it cuts blames it" {
  tab = open_with([lot_of(:dressings, 300, "2027-03-15", "2027-07-31")])
  expect cost_shown(tab) == []

  set_margin(tab, "20%")
  expect tab.texts(css(".headline")) == ["145 of your 300 cartons can be put to use."]
  expect figures(tab) == ["145", "0", "155"]
  expect cost_shown(tab) == ["36 more cartons would be recommended with no margin."]
  expect tab.texts(css(".reason"))
    == ["One more carton would expire before it was used up. {blame}"]

  set_margin(tab, "50%")
  expect cost_shown(tab) == ["111 more cartons would be recommended with no margin."]
  expect tab.texts(css(".reason"))
    == ["One more carton would push the ministry's own stock into waste. {blame}"]
  expect tab.texts(css(".lot .legend")) == ["72,775 dressings gained 47,225 dressings expired"]

  set_margin(tab, "None")
  expect cost_shown(tab) == [] and not tab.screen().lower_ascii().contains("margin")
}

test "the cost and the blame take in other supplies' margins" {
  tab = open_with([lot_of(:gloves, 700, "2027-04-01", "2028-10-31")])
  set_margin(tab, "50%")
  set_own_margin(tab, "Exam gloves", "None")
  expect cost_shown(tab) == ["46 more cartons would be recommended with no margin."]
  expect tab.texts(css(".reason"))
    == ["One more carton wouldn't fit in the main store on Apr 1, 2027. {blame}"]

  // The lot overflows the store only at slower use, so "As offered" doesn't say that it would.
  expect tab.count(css(".lot .overflow")) == 0
}

test "a margin that only moves a lot costs nothing" {
  tab = open_with(
    [lot_of(:pcr_tests, 180, "2027-03-15", "2028-12-31", timing: :can_wait)],
    limit: 1,
  )
  set_own_margin(tab, "PCR test kits", "20%")
  expect instructions(tab) == ["Deliver 180 cartons on May 3, 2027."]
  expect figures(tab) == ["163", "17", "0"] and cost_shown(tab) == [no_cost]
}

test "a margin that happens to find more cartons costs nothing" {
  tab = open_with([
    lot_of(:pcr_tests, 160, "2027-08-01", "2028-01-31", timing: :flexible),
    lot_of(:pcr_tests, 210, "2027-09-01", "2028-07-02", timing: :can_wait),
  ])

  expect tab.texts(css(".headline")) == ["340 of your 370 cartons can be put to use."]
  set_margin(tab, "10%")
  expect tab.texts(css(".headline")) == ["All 370 cartons can be put to use."]
  expect cost_shown(tab) == [no_cost]
}

// At 10%, 167 cartons could be used from Saturday, January 1, but only 164 from the Monday. To send
// the rest, the first lot would have to move while the second takes another date.
test "the cost is what the search finds, even where it misses a gain that takes two moves" {
  tab = open_with([
    lot_of(:pcr_tests, 160, "2027-08-01", "2028-01-31", timing: :flexible),
    lot_of(:pcr_tests, 210, "2027-09-01", "2028-06-30", timing: :can_wait),
  ])

  expect tab.texts(css(".headline")) == ["339 of your 370 cartons can be put to use."]
  set_margin(tab, "10%")
  expect instructions(tab)
    == ["Deliver 160 cartons on Jul 1, 2027.", "Deliver 164 cartons on Jan 3, 2028."]
  expect cost_shown(tab) == ["15 more cartons would be recommended with no margin."]
}

test "the cost follows the lots, and a lot that isn't wanted anyway doesn't blame the margin" {
  tab = open_page()
  set_margin(tab, "20%")
  expect tab.texts(css(".lot:nth-child(2) .reason"))
    == ["Even one carton would push the ministry's own stock into waste."]

  tab.click("Remove all")
  add_lot(tab, "Sterile dressings", 65, "2027-06-01", "2027-07-31")
  tab.click("Change Sterile dressings")
  tab.type("It can arrive", "Only on that date")
  expect tab.texts(css("dialog .reason"))
    == ["One more carton would expire before it was used up. {blame}"]
  tab.click("Save lot")
  expect cost_shown(tab) == ["1 more carton would be recommended with no margin."]
}

test "there's no cost to tell of once every supply has opted out of the offer's margin" {
  tab = open_page()
  set_margin(tab, "50%")
  for supply in Supply.all { set_own_margin(tab, supply.label, "None") }
  expect cost_shown(tab) == [] and figures(tab) == ["907", "214", "169"]
}

test "the headline has its own words for a single carton" {
  (supply, expires, headline) = each(
    (Supply.gloves, "2028-08-31", "Your carton can be put to use."),
    (Supply.rapid_tests, "2027-08-31", "Your carton can't be put to use."),
  )

  tab = open_with(
    [lot_of(supply, 1, "2027-06-01", expires, timing: :can_wait)],
    today: "2027-01-09",
  )
  expect tab.texts(css(".headline")) == [headline]
}
