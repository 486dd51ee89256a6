import test_tabs { css }
import ./visit { open_page }

with test_tabs

// After February the ministry has 12,000 dressings, and it has used them by March 24. Its 500,000
// gloves last eight months and ten days. The example's lots mustn't change any of this.
test "the ministry's needs are listed with the most urgent first" {
  tab = open_page()
  tab.click("Ministry's stock")
  rows = tab.texts(css(".needs tbody tr"))
  expect rows.size == 6
  expect rows[1] == "Sterile dressings Steady all year 16,000 Mar 24, 2027 196,000 Offer"
  expect rows[4] == "Exam gloves Steady all year 60,000 Sep 11, 2027 940,000 Offer"
}

test "its stock shows what's on order, and what will expire unused" {
  tab = open_page()
  tab.click("Ministry's stock")
  expect tab.texts(css(".stock tbody tr")).filter(row => row.starts_with("Rapid")) == [
    "Rapid test kits 60 30,000 In stock May 31, 2027 0",
    "Rapid test kits 100 50,000 In stock Sep 30, 2027 5,600",
    "Rapid test kits 120 60,000 Oct 1, 2027 Aug 31, 2028 0",
  ]
}

test "a need's button starts a lot of that supply" {
  tab = open_page()
  tab.click("Ministry's stock")
  tab.click("Offer PCR test kits")
  expect (tab.value("Supply"), tab.value("Storage")) == ("pcr_tests", "cold")
}

test "each store is listed with its size" {
  tab = open_page()
  tab.click("Ministry's stock")
  expect tab.texts(css(".stats > div")) == [
    "Main store 28,000 L Dry, below 35 °C",
    "Cool room 14,000 L 15 to 25 °C",
    "Cold room 1,500 L 2 to 8 °C",
  ]
}

test "the ministry's stock says that its figures start over" {
  tab = open_page()
  tab.click("Ministry's stock")
  expect tab.has_text(css(".stock"), "The ministry's figures start over each month.")
}
