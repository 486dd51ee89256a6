// Lots that would be kept somewhere else than the ministry keeps that supply.
import test_tabs { BrowserTab, css }
import ./visit { fill_in, open_empty_page }

with test_tabs

const elsewhere = "would be kept in the main store (Dry, below 35 °C), but the ministry keeps its own in the cold room (2 to 8 °C)."

fn warnings(tab: BrowserTab, place: Str) -> List<Text> {
  tab.texts(css("{place} .storage-warning"))
}

test "gloves that are changed to PCR kits are warned of everywhere, until they're kept cold" {
  tab = open_empty_page(today: "2027-01-09")
  fill_in(tab, "Exam gloves", 300, "2027-03-15", "2028-04-30")
  tab.type("It can arrive", "Only on that date")
  tab.click("Save lot")
  tab.click("Change Exam gloves")
  tab.type("Supply", "PCR test kits")
  expect warnings(tab, "dialog") == ["This lot {elsewhere}"]

  tab.type("Units per carton", "100")
  tab.type("Liters per carton", "8")
  tab.click("Save lot")
  expect tab.texts(css(".recommended")) == ["Send it all Deliver 300 cartons on Mar 15, 2027."]
  expect warnings(tab, ".lot") == ["This lot {elsewhere}"]

  tab.click("Final offer")
  note = "PCR test kits (expiring Apr 30, 2028) {elsewhere}"
  expect warnings(tab, ".sheet") == [note]
  tab.click("Copy as text")
  expect (tab.copied() else "").lines().has(note)
  tab.click("Download CSV")
  expect tab.downloads()[0].text().lines()[1..]
    == [`2027-03-15,PCR test kits,,300,100,30000,"Dry, below 35 °C",2028-04-30`]

  tab.click("Change PCR test kits")
  tab.type("Storage", "Cold room: 2 to 8 °C")
  expect warnings(tab, "dialog") == []
  tab.click("Save lot")
  tab.click("Copy as text")
  expect tab.texts(css(".instruction")) == ["Deliver 182 cartons on Mar 15, 2027."]
  expect warnings(tab, "body") == [] and not (tab.copied() else "").contains("ministry keeps")
}

test "a new lot is warned of as soon as it's given another store, with the rest still blank" {
  tab = open_empty_page(today: "2027-01-09")
  tab.click("Add a lot")
  tab.type("Supply", "IV saline")
  expect warnings(tab, "dialog") == []
  tab.type("Storage", "Cold room: 2 to 8 °C")
  expect warnings(tab, "dialog") == [
    "This lot would be kept in the cold room (2 to 8 °C), but the ministry keeps its own in the cool room (15 to 25 °C).",
  ]
}
