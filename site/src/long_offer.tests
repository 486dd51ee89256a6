// Offers that have many lots: the limit of twenty, the preview's pause, and the slowest to weigh.
import test_tabs { BrowserTab, css, wait }
import ./rules/example
import ./rules/fixtures { date, lot_of }
import ./rules/full_offers
import ./rules/lot { Lot }
import ./visit { copy_offer_lines, open_with }

with test_tabs

// Each lot has ten cartons of dressings, and the ministry needs 120 in all while they're in date.
fn open_with_lots(count: Size) -> BrowserTab {
  open_with(List.filled(count, lot_of(:dressings, 10, "2027-06-01", "2027-08-31")))
}

// test/browser_time.mjs times this test, and finds it by its title.
test "the slowest offer is weighed and shown" {
  set_time_limit(120s)
  tab = open_with(full_offers.slowest_offer(:short_dated), limit: 3)
  expect tab.count(css(".lot .recommended")) == 20
}

test "a full offer takes no more lots" {
  tab = open_with_lots(20)
  expect tab.texts(css(".headline")) == ["120 of your 200 cartons can be put to use."]
  expect tab.is_disabled("Add a lot")
    and tab.is_visible("That's as many lots as one offer can have.")
}

fn undo_again(tab: BrowserTab) {
  tab.click(css(".toast[data-kind=error] button", text: "Undo"))
}

test "removed lots aren't lost if there's no room for them when Undo is pressed" {
  tab = open_with_lots(20)
  tab.click("Remove all")
  visit.add_lot(tab, "Exam gloves", 5, "2027-06-01", "2028-08-31")
  tab.click("Undo")
  expect tab.count(css(".lot")) == 1

  tab.click("Remove Exam gloves")
  undo_again(tab)
  expect tab.texts(css(".headline")) == ["120 of your 200 cartons can be put to use."]
}

// The example takes up five places.
test "Undo either brings every lot back, or stays on offer for as long as it takes to make room" {
  count = each(15, 16, 20)
  tab = open_with_lots(count)
  tab.click("Remove all")
  tab.click("Show me an example")
  tab.click("Undo")
  for lot in example.lots(fixtures.january())[..count - 15] {
    wait(10m)
    undo_again(tab)
    expect tab.count(css(".lot")) <= 5
    tab.click("Remove {lot.title()}")
  }

  if count > 15 { undo_again(tab) }
  expect tab.count(css(".lot")) == 20
  expect tab.texts(css(".lot h3")).count(title => title == "Sterile dressings") == count
}

test "in a long offer the preview catches up once the typing pauses, and saving needn't wait" {
  tab = open_with_lots(9)
  visit.fill_in(tab, "Sterile dressings", 5, "2027-06-01", "2027-08-31")
  tab.type("Cartons", "50")
  wait(1s)
  expect tab.texts(css("dialog .instruction")) == ["Deliver 30 cartons on Jun 1, 2027."]

  tab.type("Cartons", "7")
  tab.click("Save lot")
  expect tab.texts(css(".headline")) == ["All 97 cartons can be put to use."]
}

// The count before the word "carton", in the part of a line that follows a lot's number.
fn cartons_in_line(line: Str, lot: Lot, separator: Str) -> Int {
  rest = line.cut_text(" {lot.code}{separator}").1 else return 0
  rest.cut(' ').0.replace(",", "").to_int() else panic("a count comes first")
}

test "the copied offer and the summary each account for every carton of every lot" {
  var lots = full_offers.draw_offer(each(full_offers.Style.usual, :one_store), 1)
  lots[0] = Lot { ..lots[0], arrives: date("2027-01-07"), timing: :fixed }
  lots[1] = Lot { ..lots[1], arrives: date("2027-01-07"), timing: :can_wait }
  tab = open_with(lots, limit: 3)
  tab.click("Final offer")
  lines = copy_offer_lines(tab)

  var total = 0
  for lot in lots {
    delivered = lines.sum(line => cartons_in_line(line, lot, ", "))
    kept_back = lines.sum(line => cartons_in_line(line, lot, ": "))
    expect (lot.code, delivered + kept_back) == (lot.code, Int(lot.cartons))
    total += delivered
  }

  offered = lots.sum(lot => Int(lot.cartons))
  figures = tab.texts(css(".summary dd")).filter_map(it => it.replace(",", "").to_int())
  expect tab.texts(css(".headline"))
    == ["{total.with_commas()} of your {offered.with_commas()} cartons can be put to use."]
  expect figures.size == 3 and figures.sum() == offered

  rows = tab.count(css("tbody tr"))
  expect lines[1]
    == "We offer the Maravel Ministry of Health {total.with_commas()} cartons, in {rows} deliveries."
  expect lines.count(line => line.contains(". Expires ")) == rows
}
