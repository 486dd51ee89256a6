// The warning about a lot that would be kept somewhere else than the ministry keeps that supply.
import test_tabs { BrowserTab, css }
import ./rules/batch { Packing }
import ./rules/catalog { Store, Supply }
import ./rules/fixtures { january, lot_of }
import ./rules/lot { Lot }
import ./rules/outlook
import ./visit {
  copy_offer, copy_offer_lines, fill_in, instructions, open_empty_page, open_page, open_with,
}

with test_tabs

const elsewhere = "would be kept in the main store (Dry, below 35 °C), but the ministry keeps its own in the cold room (2 to 8 °C)."

fn warnings(tab: BrowserTab, place: Str) -> List<Text> {
  tab.texts(css("{place} .storage-warning"))
}

test "gloves that are changed to PCR kits are warned of everywhere, until they're kept cold" {
  tab = open_empty_page(today: "2027-01-09")
  fill_in(tab, "Exam gloves", 300, "2027-03-15", "2028-04-30")
  tab.type("It can arrive", "Only on that date")
  tab.click("Save lot")
  tab.click("Change Exam gloves")
  tab.type("Supply", "PCR test kits")
  expect warnings(tab, "dialog") == ["This lot {elsewhere}"]

  tab.type("Units per carton", "100")
  tab.type("Liters per carton", "8")
  tab.click("Save lot")
  expect tab.texts(css(".recommended")) == ["Send it all Deliver 300 cartons on Mar 15, 2027."]
  expect warnings(tab, ".lot") == ["This lot {elsewhere}"]

  tab.click("Final offer")
  note = "PCR test kits (expiring Apr 30, 2028) {elsewhere}"
  expect warnings(tab, ".sheet") == [note]
  expect copy_offer_lines(tab).has(note)
  tab.click("Download CSV")
  expect tab.downloads()[0].text().lines()[1..]
    == [`2027-03-15,PCR test kits,,300,100,30000,"Dry, below 35 °C",2028-04-30`]

  tab.click("Change PCR test kits")
  tab.type("Storage", "Cold room: 2 to 8 °C")
  expect warnings(tab, "dialog") == []
  tab.click("Save lot")
  expect instructions(tab) == ["Deliver 182 cartons on Mar 15, 2027."]
  expect warnings(tab, "body") == [] and not copy_offer(tab).contains("ministry keeps")
}

test "a new lot is warned of as soon as it's given another store, with the rest still blank" {
  tab = open_empty_page(today: "2027-01-09")
  tab.click("Add a lot")
  tab.type("Supply", "IV saline")
  expect warnings(tab, "dialog") == []
  tab.type("Storage", "Cold room: 2 to 8 °C")
  expect warnings(tab, "dialog") == [
    "This lot would be kept in the cold room (2 to 8 °C), but the ministry keeps its own in the cool room (15 to 25 °C).",
  ]
}

// This goes by the cartons that the ministry has, and not by where the form starts.
fn ministrys_store(supply: Supply) -> Store {
  outlook.baseline(january()).forecast(supply).stock[0].packing.store
}

fn kept_in(store: Store, lot: Lot, code: Str) -> Lot {
  Lot { ..lot, code, packing: Packing { ..lot.packing, store } }
}

// For each of these texts that gives two storage conditions, those two.
fn conditions_in(texts: [Text]) -> List<List<Store>> {
  texts
    .map(text => Store.all.filter(store => text.contains(store.condition)))
    .filter(stores => stores.size > 1)
}

test "a lot is warned of, with both conditions, exactly when its store isn't the ministry's" {
  set_time_limit(120s)
  supply = each(Supply.all)
  tab = open_with(
    Store.all.map(
      store => kept_in(store, lot_of(supply, 1, "2028-09-01", "2028-12-31"), store.name)
    )
  )
  tab.click("Final offer")
  copied = copy_offer_lines(tab)
  expect tab.count(css("tbody tr")) == 3

  own = ministrys_store(supply)
  for at, store in Store.all {
    title = "{supply.label} {store.name}"
    both = Store.all.filter(it => it == store or it == own)
    expected: List<List<Store>> = if store == own { [] } else { [both] }
    expect conditions_in(tab.texts(css(".lot:nth-child({at + 1}) p"))) == expected
    for lines in [tab.texts(css(".sheet p")), copied] {
      expect conditions_in(lines.filter(line => line.contains(title))) == expected
    }

    tab.click("Change {title}")
    expect conditions_in(tab.texts(css("dialog p"))) == expected
    tab.click("Cancel")
  }
}

test "every card is warned, and the final offer, also in print, is for each lot that it delivers" {
  split = lot_of(:gloves, 100, "2027-09-01", "2028-12-31", timing: :can_wait)
  not_wanted = lot_of(:rapid_tests, 20, "2027-06-01", "2027-08-31")
  left_out = lot_of(:saline, 5, "2027-01-07", "2028-08-31")
  tab = open_with([split, not_wanted, left_out].map(lot => kept_in(:cold, lot, "X")))
  tab.click("Final offer")
  expect warnings(tab, ".lot").size == 3 and tab.count(css("tbody tr")) == 2

  tab.set_printing(each(false, true))
  expect tab.is_visible(css(".sheet .storage-warning"))
  expect warnings(tab, ".sheet") == [
    "Exam gloves X (expiring Dec 31, 2028) would be kept in the cold room (2 to 8 °C), but the ministry keeps its own in the main store (Dry, below 35 °C).",
  ]
}

test "none of the example's lots is warned of" {
  tab = open_page()
  tab.click("Final offer")
  expect warnings(tab, "body") == []
}
