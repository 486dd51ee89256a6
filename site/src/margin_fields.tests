import test_tabs { BrowserTab, css }
import ./visit { add_lot, fill_in, open_empty_page, open_page, set_margin, set_own_margin }

with test_tabs

fn differing(tab: BrowserTab) -> List<Text> { tab.texts(css("#differing-margins")) }

fn chosen(tab: BrowserTab) -> (Text, Text) {
  tab.click("Ministry's stock")
  (tab.value("Allow for slower use"), tab.value("Margin for IV saline"))
}

test "both choices are above the lots, and every margin starts at None or follows the offer" {
  tab = open_page()
  first_lot = tab.bounding_box(css(".lot:first-child"))
  expect tab.bounding_box("Deliveries for each lot").y < first_lot.y
  expect tab.bounding_box("Allow for slower use").y < first_lot.y

  expect chosen(tab) == ("0", "") and differing(tab) == []
  choices: List<Text> = ["None", "10%", "20%", "30%", "40%", "50%"]
  expect tab.texts(css("[aria-describedby=differing-margins] option")) == choices
  expect tab.texts(css("[aria-label='Margin for IV saline'] option"))
    == ["Same as the offer"] + choices
}

test "an offer that was saved earlier opens at None, and its margins outlast a reload and its lots" {
  tab = open_page()
  tab.store(
    :local,
    "donation",
    `{"lots":[{"id":3,"supply":"saline","code":"","packing":{"pack_size":20,"liters":16,"store":"cool"},"cartons":5,"arrives":"2027-06-01","expires":"2028-08-31","timing":"fixed"}],"next_id":4,"delivery_limit":1,"donor":"","contact":""}`,
  )
  expect tab.texts(css(".lot h3")) == ["IV saline"] and chosen(tab) == ("0", "")

  set_margin(tab, "30%")
  set_own_margin(tab, "IV saline", "10%")
  tab.reload()
  expect chosen(tab) == ("30", "10")

  tab.click("Remove all")
  expect chosen(tab) == ("30", "10")
  add_lot(tab, "Exam gloves", 5, "2027-06-01", "2028-08-31")
  expect chosen(tab) == ("30", "10")

  set_margin(tab, "None")
  expect chosen(tab) == ("0", "10")
    and differing(tab) == ["The margin differs for IV saline (10%)."]
  set_own_margin(tab, "IV saline", "Same as the offer")
  expect chosen(tab) == ("0", "") and differing(tab) == []
}

test "a supply is only named while its margin differs from the offer's" {
  tab = open_empty_page()
  set_margin(tab, "50%")
  set_own_margin(tab, "Exam gloves", "None")
  set_own_margin(tab, "IV saline", "50%")
  expect differing(tab) == ["The margin differs for Exam gloves (None)."]

  set_margin(tab, "20%")
  expect differing(tab) == ["The margin differs for Exam gloves (None) and IV saline (50%)."]
}

test "two tabs that each set a margin keep each other's" {
  (first, second) = (open_page(), open_page())
  set_margin(first, "30%")
  set_own_margin(second, "IV saline", "10%")
  expect chosen(first) == ("30", "10") and chosen(second) == ("30", "10")
}

test "the form advises at slower use, and what it says of the lot as offered doesn't change" {
  tab = open_empty_page()
  set_margin(tab, "20%")
  fill_in(tab, "Sterile dressings", 300, "2027-03-15", "2027-07-31")
  tab.type("It can arrive", "Only on that date")
  expect tab.texts(css("dialog .instruction")) == ["Deliver 145 cartons on Mar 15, 2027."]
  expect tab.texts(css("dialog .legend li"))
    == ["72,775 dressings gained", "47,225 dressings expired"]

  // At slower use the ministry needs 32 cartons a month, and not 40.
  expect tab.is_visible("Jun 1, 2027: 64 cartons")
}

test "the ministry's tables stay at its forecast" {
  tab = open_page()
  tab.click("Ministry's stock")
  before = tab.texts(css("tbody tr"))
  set_margin(tab, "50%")
  expect tab.texts(css("tbody tr")) == before and before.size == 18
}
