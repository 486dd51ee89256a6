import test_tabs { css }
import ./visit { open_empty_page, open_page }

with test_tabs

test "the caption tells the latest event, and its buttons step from one to another" {
  tab = open_page()
  expect tab.texts(css(".news p")) == [
    "Mar 15, 2027: You deliver 300 cartons of sterile dressings. You deliver 300 cartons of PCR test kits. The main store overflows. The cold room overflows.",
  ]

  tab.click("Previous event")
  expect tab.texts(css(".player .date")) == ["Feb 15, 2027"] and tab.is_disabled("Previous event")
  tab.type("Day", "179")
  tab.click("Next event")
  expect tab.texts(css(".news p"))
    == ["Jun 30, 2027: Of your rapid test kits, 11,000 expire unused."]
  tab.type("Day", "3")
  expect tab.texts(css(".news p")) == ["Jan 1, 2027: The ministry counts its stock."]
}

test "the caption follows the chosen future" {
  tab = open_page()
  tab.click("As recommended")
  expect tab.texts(css(".news p")) == [
    "Mar 15, 2027: You deliver 181 cartons of sterile dressings. You deliver 182 cartons of PCR test kits.",
  ]
}

test "with no lots, the caption tells of the ministry's own shortages, waste and orders" {
  tab = open_empty_page(today: "2027-01-09")
  tab.type("Day", "82")
  expect tab.texts(css(".news p")) == ["Mar 24, 2027: The ministry runs out of sterile dressings."]
  tab.type("Day", "272")
  expect tab.texts(css(".news p"))
    == ["Sep 30, 2027: Of the ministry's rapid test kits, 5,600 expire unused."]
  tab.click("Next event")
  expect tab.texts(css(".news p")) == [
    "Oct 1, 2027: The ministry gets 360 cartons of sterile dressings that it ordered. The ministry gets 120 cartons of rapid test kits that it ordered.",
  ]
}
