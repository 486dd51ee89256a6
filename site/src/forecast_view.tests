import test_tabs { BrowserTab, css, wait }
import ./rules/fixtures { lot_of }
import ./visit { open_empty_page, open_page, open_with, set_margin }

with test_tabs

fn date_shown(tab: BrowserTab) -> Text { tab.texts(css(".player .date")).join("") }

// The ministry's boxes, the donor's, and those in the yard.
fn cold_boxes(tab: BrowserTab) -> List<Int> {
  ["own", "gift", "expired"].map(ink => tab.count(css(".store.cold .box.ink-{ink}")))
}

// On March 15 the ministry has 5 cartons of PCR kits left, at 8 liters each. A drawn box is 37.5.
test "the forecast opens on the worst day, and each future shows its own load" {
  tab = open_page()
  expect date_shown(tab) == "Mar 15, 2027"
  expect tab.texts(css(".store.cold figcaption")) == ["Cold room 2,440 of 1,500 L 940 L over"]
  expect cold_boxes(tab) == [1, 39, 18]
  expect tab.count(css(".store.cold path.ink-expired")) == 1

  tab.click("As recommended")
  expect tab.texts(css(".store.cold figcaption")) == ["Cold room 1,496 of 1,500 L"]
  expect cold_boxes(tab) == [1, 39, 0]
  expect tab.count(css(".store path.ink-expired")) == 0

  tab.click("No donation")
  expect tab.texts(css(".store.cold figcaption")) == ["Cold room 40 of 1,500 L"]
  expect cold_boxes(tab) == [2, 0, 0]
}

// That's 500 × 24 + 90 × 60 + 110 × 30 liters, then 300 × 16 + 160 × 40, and then 100 × 8.
test "on the first day the stores hold just what the ministry has counted" {
  tab = open_page()
  tab.type("Day", "0")
  expect date_shown(tab) == "Jan 1, 2027"
  expect tab.texts(css(".store .load"))
    == ["20,700 of 28,000 L", "11,200 of 14,000 L", "800 of 1,500 L"]
}

test "playing runs from the start to the end, and can be paused, scrubbed and run again" {
  tab = open_empty_page()
  expect date_shown(tab) == "Jan 8, 2027"
  tab.set_frame_rate(4)
  tab.click("Play")
  wait(2s)
  tab.click("Pause")
  paused_on = date_shown(tab)
  expect paused_on == "Apr 1, 2027"  // It plays 45 days a second.
  wait(2s)
  expect date_shown(tab) == paused_on

  tab.click("Play")
  tab.type("Day", "700")
  wait(1s)
  expect date_shown(tab) == "Dec 1, 2028"

  tab.click("Play")
  wait(3s)
  expect date_shown(tab) == "Dec 31, 2028"
  tab.click("Play")
  expect date_shown(tab) == "Jan 1, 2027"
}

test "dragging on a chart picks the day, and stops when the button is let go" {
  tab = open_page()
  chart = css(".store.main .plot")
  width = tab.bounding_box(chart).width
  tab.point_at(chart, width * 0.1, 10.0)
  tab.pointer_down()
  tab.point_at(chart, width * 2.0, 10.0)
  expect date_shown(tab) == "Dec 31, 2028"
  tab.point_at(chart, width * 0.52, 10.0)
  tab.pointer_up()
  tab.point_at(chart, width * 0.9, 10.0)
  expect date_shown(tab).starts_with("Jan") and date_shown(tab).ends_with("2028")
}

test "a single liter too many shows in the yard" {
  tab = open_empty_page()
  tab.click("Add a lot")
  tab.type("Supply", "PCR test kits")
  tab.type("Cartons", "1")
  tab.type("Liters per carton", "1501")
  tab.type("Arrival date", "2027-10-01")
  tab.type("Expiry date", "2027-12-31")
  tab.click("Save lot")
  expect tab.texts(css(".store .excess")) == ["1 L over"] and cold_boxes(tab) == [0, 40, 1]
}

// The cold room's chart goes up to its peak of 2,440 liters, on day 73. The ministry's 40 liters
// reach 1.64% of that, and the capacity 61.48%.
test "a store's chart stacks its load against its capacity, under a line for the chosen day" {
  tab = open_page()
  outline = tab.attribute(css(".store.cold path.ink-gift"), "d") else ""
  expect outline.contains("L73 38.52L") and outline.contains("L73 98.36L")
  expect tab.attribute(css(".store.cold .capacity"), "style")?.contains("61.47") == true
  expect tab.attribute(css(".store.cold .cursor"), "style")?.contains("9.98") == true
}

fn pace_shown(tab: BrowserTab) -> List<Text> {
  tab.texts(css(".pace [aria-pressed=true], .pace p"))
}

fn donated_on_shelf(tab: BrowserTab) -> List<Text> {
  tab.texts(css(".shelf .legend li")).filter(line => line.starts_with("Yours"))
}

test "with a margin, each future plays at the forecast's use or at slower use" {
  tab = open_with([lot_of(:dressings, 300, "2027-03-15", "2027-07-31")])
  expect not tab.is_visible("Slower use")

  set_margin(tab, "20%")
  expect pace_shown(tab) == ["Forecast use", "Shown at the use that the ministry forecasts."]
  expect donated_on_shelf(tab) == ["Yours, used: 72,775", "Yours, expires: 47,225"]
  tab.click("As recommended")
  expect donated_on_shelf(tab) == ["Yours, used: 58,000"]
  tab.click("No donation")
  expect tab.has_text(css(".sum"), "196,000 dressings short")

  tab.click("Slower use")
  expect pace_shown(tab)
    == ["Slower use", "Shown at slower use: the forecast less each supply's margin."]
  expect tab.has_text(css(".sum"), "119,200 dressings short")
  tab.click("As recommended")
  expect donated_on_shelf(tab) == ["Yours, used: 58,000"]
  expect tab.has_text(css(".sum"), "= 58,000 dressings gained")
  tab.click("As offered")
  expect donated_on_shelf(tab) == ["Yours, used: 58,220", "Yours, expires: 61,780"]
  tab.type("Day", "211")
  expect tab.has_text(css(".news"), "Of your sterile dressings, 61,780 expire unused.")
  tab.click("Month by month, in figures")
  expect tab.texts(css("details tbody tr:nth-child(7)")) == ["July 2027 12,800 0 12,800 0 0 61,780"]

  set_margin(tab, "None")
  expect pace_shown(tab) == [] and not tab.screen().lower_ascii().contains("margin")
  expect donated_on_shelf(tab) == ["Yours, used: 72,775", "Yours, expires: 47,225"]
}

test "stock that would expire anyway at slower use isn't shown as pushed into waste" {
  tab = open_with([lot_of(:gloves, 400, "2028-01-01", "2028-12-31")])
  set_margin(tab, "50%")
  tab.click("Slower use")
  tab.click("As recommended")
  expect tab.texts(css(".sum"))
    == ["270,000 of yours used − 0 pushed into waste = 270,000 gloves gained"]
  expect tab.texts(css(".shelf .legend li"))
    == ["Ministry's, used: 450,000", "Yours, used: 270,000", "Ministry's, expires anyway: 50,000"]
}

// The ministry's 10,800 liters of dressings come on October 1. At 20% less use it still has 68 of
// its cartons of gloves then, so none of the lot's has been opened, and 818 take 19,632 liters.
test "the stores follow the use that's shown, and open on its worst day" {
  tab = open_with([lot_of(:gloves, 750, "2027-04-01", "2028-10-31")])
  set_margin(tab, "20%")
  expect date_shown(tab) == "Jan 8, 2027" and tab.count(css(".store path.ink-expired")) == 0

  tab.click("Slower use")
  expect date_shown(tab) == "Oct 1, 2027"
  expect tab.texts(css(".store.main figcaption")) == ["Main store 30,432 of 28,000 L 2,432 L over"]
}
