import test_tabs { BrowserTab, css, wait }
import ./rules/example
import ./rules/fixtures { january, lot_of }
import ./rules/lot { Lot }
import ./visit {
  add_lot, copy_offer, copy_offer_lines, fill_in, instructions, open_empty_page, open_page,
  open_with, set_margin, set_own_margin,
}

with test_tabs

const promise = "By the ministry's made-up forecast, every unit here is used by its expiry date, no store overflows on any day, and none of the ministry's own stock is pushed into waste."

fn terms_for(month: Str, last_day: Str) -> Text {
  "This promise needs exactly these delivery dates, and rests on the ministry's figures for {month}. The offer must be weighed again if it isn't agreed by {last_day}."
}

const terms = terms_for("January 2027", "Jan 31, 2027")

test "the final offer lists each delivery by date, what it adds, and what's kept back" {
  tab = open_page()
  tab.click("See the final offer")
  expect tab.texts(css(".opening"))
    == ["We offer the Maravel Ministry of Health 1,121 cartons, in 5 deliveries."]
  expect tab.texts(css("tbody tr")) == [
    "Mar 15, 2027 Sterile dressings DR-8831 181 72,400 Dry, below 35 °C Jul 31, 2027",
    "Mar 15, 2027 PCR test kits PC-1164 182 18,200 2 to 8 °C Apr 30, 2028",
    "May 3, 2027 moved from Feb 15, 2027 Exam gloves GL-2210 600 600,000 Dry, below 35 °C Aug 31, 2028",
    "Jul 15, 2027 Respirators RS-3092 40 9,600 Dry, below 35 °C Feb 29, 2028",
    "Sep 1, 2027 moved from Mar 15, 2027 PCR test kits PC-1164 118 11,800 2 to 8 °C Apr 30, 2028",
  ]

  // Each shortage is 24 months' use, less all of the ministry's stock and orders.
  expect tab.texts(css(".notes li")) == [
    "Exam gloves: 600,000 gloves, which cuts the two-year shortage from 940,000 to 340,000.",
    "Respirators: 9,600 respirators, which cuts the two-year shortage from 64,800 to 55,200.",
    "Sterile dressings: 72,400 dressings, which cuts the two-year shortage from 196,000 to 123,600.",
    "PCR test kits: 30,000 kits, which cuts the two-year shortage from 62,000 to 32,000.",
    "Rapid test kits RT-0457: 50 cartons. Even one carton would push the ministry's own stock into waste.",
    "Sterile dressings DR-8831: 119 cartons. One more carton would expire before it was used up.",
  ]
}

test "the offer can be signed, copied and downloaded, and a lot number can't run as a formula" {
  tab = open_empty_page()
  fill_in(tab, "Sterile dressings", 130, "2027-06-01", "2027-08-31")
  tab.type("Lot number", "=1+1")
  tab.click("Save lot")
  tab.click("Final offer")
  tab.type("Your organization", "Harbor Aid ")
  tab.type("How to reach you", "ada@harbor.example")
  tab.reload()
  tab.click("Final offer")

  expect copy_offer(tab) == """
    Offer of emergency supplies, January 8, 2027

    Harbor Aid offers the Maravel Ministry of Health 120 cartons, in 1 delivery.

    Deliveries
    - Jun 1, 2027: Sterile dressings =1+1, 120 cartons of 400. Dry, below 35 °C. Expires Aug 31, 2027.

    The delivery dates avoid weekends, except where the donor proposed one.

    What this adds
    - Sterile dressings: 48,000 dressings, which cuts the two-year shortage from 196,000 to 148,000.

    Not included
    - Sterile dressings =1+1: 10 cartons. One more carton would expire before it was used up.

    {promise}

    {terms}

    Contact: ada@harbor.example
    """

  tab.click("Download CSV")
  expect tab.downloads()[0].text().lines()[1..] == [
    `"2027-06-01","Sterile dressings","'=1+1","120","400","48000","Dry, below 35 °C","2027-08-31"`,
  ]
}

test "an offer that has every part gives them in one order, on the screen and in the copied text" {
  tab = open_page(today: "2027-01-09")
  fill_in(tab, "IV saline", 10, "2027-09-01", "2028-06-30")
  tab.type("Lot number", "S-1")
  tab.type("Storage", "Main store: Dry, below 35 °C")
  tab.click("Save lot")
  for lot in example.lots(january()) {
    if lot.supply != :dressings { tab.click("Remove {lot.title()}") }
  }

  set_margin(tab, "20%")
  tab.click("Final offer")
  tab.type("Your organization", "Harbor Aid")
  tab.type("How to reach you", "ada@harbor.example")

  above: List<Text> = [
    "This offer counts 1 made-up lot from the example.",
    "Harbor Aid offers the Maravel Ministry of Health 155 cartons, in 2 deliveries.",
    margin_note("20% for every supply"),
    "IV saline S-1 (expiring Jun 30, 2028) would be kept in the main store (Dry, below 35 °C), but the ministry keeps its own in the cool room (15 to 25 °C).",
  ]

  weekends = "The delivery dates avoid weekends, except where the donor proposed one."
  added: List<Text> = [
    "Sterile dressings: 58,000 dressings, which cuts the two-year shortage from 196,000 to 138,000.",
    "IV saline: 200 bags, which cuts the two-year shortage from 16,800 to 16,600.",
  ]

  kept_back = "Sterile dressings DR-8831: 155 cartons. One more carton would expire before it was used up. The margin for slower use holds this lot back: at the ministry's forecast, more of it could be sent."
  below: List<Text> = [
    "{promise} That holds at this offer's slower use too.",
    terms,
    "Contact: ada@harbor.example",
  ]

  rows: List<Text> = [
    "Mar 15, 2027 Sterile dressings DR-8831 145 58,000 Dry, below 35 °C Jul 31, 2027",
    "Sep 1, 2027 IV saline S-1 10 200 Dry, below 35 °C Jun 30, 2028",
  ]

  expect tab.texts(css(".sheet :is(header, p, tbody tr, h3, li)")).filter(it => not it.is_empty())
    == ["Offer of emergency supplies January 9, 2027"]
      + above
      + rows
      + [weekends, "What this adds"]
      + added
      + ["Not included", kept_back]
      + below

  expect copy_offer(tab) == """
    Offer of emergency supplies, January 9, 2027

    {above.join("\n\n")}

    Deliveries
    - Mar 15, 2027: Sterile dressings DR-8831, 145 cartons of 400. Dry, below 35 °C. Expires Jul 31, 2027.
    - Sep 1, 2027: IV saline S-1, 10 cartons of 20. Dry, below 35 °C. Expires Jun 30, 2028.

    {weekends}

    What this adds
    - {added.join("\n- ")}

    Not included
    - {kept_back}

    {below.join("\n\n")}
    """
}

test "there's no letter until something is useful" {
  tab = open_empty_page()
  tab.click("Final offer")
  expect tab.is_visible("There's nothing to offer yet")

  add_lot(tab, "Rapid test kits", 20, "2027-06-01", "2027-08-31")
  expect tab.texts(css(".headline")) == ["None of your 20 cartons can be put to use."]
  expect tab.count(css(".notes li")) == 1 and not tab.is_visible("Print")

  add_lot(tab, "Exam gloves", 1, "2027-06-01", "2028-08-31")
  expect tab.is_visible("Print") and not tab.is_visible("There's nothing to offer yet")
}

test "a printout has the letter and nothing else" {
  tab = open_page()
  tab.click("Final offer")
  tab.set_printing(true)
  expect tab.is_visible(css(".opening"))
  expect not tab.is_visible("Add a lot")
    and not tab.is_visible("Print")
    and not tab.is_visible(css(".headline"))
}

test "a lot's button leads back to its supply's forecast" {
  tab = open_page()
  tab.click("Final offer")
  tab.click("Show the forecast for PCR test kits PC-1164")
  expect tab.texts(css(".supplies [aria-pressed=true]")) == ["PCR test kits"]
}

// How many of the deliveries have all their cells side by side, as a card doesn't.
fn table_rows(tab: BrowserTab) -> Int {
  rows = List.filled_by(tab.count(css("tbody tr")), at => "tbody tr:nth-child({at + 1})")
  rows.count(
    row => tab.bounding_box(css("{row} > :first-child")).y
      == tab.bounding_box(css("{row} > :last-child")).y
  )
}

fn is_cut_off(tab: BrowserTab) -> Bool {
  tab.overflows_horizontally(css("html, .sheet, .sheet :has(table), tbody tr > *"))
}

test "in a window 1,280 wide, each delivery is a row of a table" {
  tab = open_page()
  tab.resize(1280, 800)
  tab.click("Final offer")
  expect table_rows(tab) == 5 and not is_cut_off(tab)
}

test "at any width, the deliveries are a table if there's room for one, and are never cut off" {
  set_time_limit(120s)
  tab = open_page()
  fill_in(tab, "Exam gloves", 50_000, "2027-05-28", "2028-08-30")
  tab.type("Lot number", "W".repeat(40))
  tab.type("Units per carton", "50")
  tab.type("Liters per carton", "1")
  tab.click("Save lot")
  tab.click("Final offer")
  for width in 320..=1600 by 40 {
    tab.resize(width, 800)
    has_room = tab.bounding_box(css(".opening")).width >= 672.0
    expect (width, table_rows(tab))
      == (width, if has_room { tab.count(css("tbody tr")) } else { 0 })
    expect (width, is_cut_off(tab)) == (width, false)
  }
}

const example_note = "This offer counts 5 made-up lots from the example."

test "the final offer says that it counts the example's lots, until they're removed" {
  tab = open_page()
  add_lot(tab, "Exam gloves", 300, "2027-03-01", "2028-08-31")
  tab.click("Final offer")
  expect tab.has_text(css(".sheet"), example_note)
  expect copy_offer(tab).contains(example_note)
  tab.click("Download CSV")

  tab.click("Remove the example")
  expect not tab.has_text(css(".sheet"), "example")
  expect not copy_offer(tab).contains("example")
  tab.click("Download CSV")
  expect tab.downloads().map(file => file.name)
    == ["example-donation-offer.csv", "donation-offer.csv"]
}

test "the example's lots are owned up to above the deliveries, on the screen and in print" {
  tab = open_page()
  add_lot(tab, "Exam gloves", 300, "2027-03-01", "2028-08-31")
  tab.click("Final offer")
  tab.set_printing(each(false, true))
  note = css(".sheet p", text: example_note)
  expect tab.is_visible(note) and tab.bounding_box(note).y < tab.bounding_box(css(".sheet table")).y
}

fn notes_in(text: Str) -> List<Text> {
  text.lines().filter(line => line.contains("example")).map(line => Text(line))
}

// None of the example's second lot is wanted, so on its own it leaves nothing to deliver.
test "whichever of the example's lots are left, all that leaves the page says how many" {
  (first, end, count) = each(
    (0, 0, ""),
    (1, 2, "1 made-up lot"),
    (4, 5, "1 made-up lot"),
    (1, 4, "3 made-up lots"),
    (0, 5, "5 made-up lots"),
  )
  own: List<Lot> = each([], [lot_of(:saline, 5, "2027-06-01", "2028-08-31")])
  tab = open_with(example.lots(january())[first..end] + own)
  notes: List<Text> = if count.is_empty() {
    []
  } else {
    ["This offer counts {count} from the example."]
  }

  tab.click("Final offer")
  expect tab.texts(css(".sheet p")).flat_map(notes_in) == notes
  if tab.is_visible("There's nothing to offer yet") { return }

  (above, below) = copy_offer(tab).cut_text("\nDeliveries\n")
  expect notes_in(above) == notes and below is not none
  tab.click("Download CSV")
  expect tab.downloads()[0].name.starts_with("example-") == not notes.is_empty()
}

test "what's not included is worded for the ministry, and the cards still speak to the donor" {
  gloves = lot_of(:gloves, 300, "2027-03-01", "2028-08-31", timing: :can_wait)
  passed = lot_of(:saline, 5, "2027-01-07", "2028-08-31")
  too_late = lot_of(:saline, 6, "2029-01-01", "2029-08-31")
  tab = open_with(example.lots(january()) + [gloves, passed, too_late])
  tab.click("Final offer")
  lines = tab.texts(css("[aria-label='Not included'] li"))
  expect lines[2..] == [
    "Exam gloves: 200 cartons. One more carton would leave part of another lot in this offer unused.",
    "IV saline: 5 cartons. This lot is left out, since its arrival date has passed.",
    "IV saline: 6 cartons. This lot is left out, since its arrival date is over two years away.",
  ]

  copied = copy_offer(tab)
  expect lines.all(line => copied.lines().has("- {line}"))
  expect not copied.lower_ascii().contains("you")

  expect tab.texts(css(".lot .reason")).last()
    == "One more carton would leave part of another of your lots unused."
  expect tab.texts(css(".lot .alert")).map(it => it.ends_with(" Give it a new one."))
    == [true, true]
}

fn margin_note(margins: Str) -> Text {
  "This offer allows for slower use than the ministry forecasts. The margin taken off each month's use is {margins}."
}

test "the final offer states its margin and promises to hold at it, with shortages at the forecast" {
  tab = open_with([lot_of(:dressings, 300, "2027-03-15", "2027-07-31")])
  set_margin(tab, "20%")
  tab.click("Final offer")
  sentences: List<Text> = [
    margin_note("20% for every supply"),
    "Sterile dressings: 58,000 dressings, which cuts the two-year shortage from 196,000 to 138,000.",
    "Sterile dressings: 155 cartons. One more carton would expire before it was used up. The margin for slower use holds this lot back: at the ministry's forecast, more of it could be sent.",
    "{promise} That holds at this offer's slower use too.",
  ]

  copied = copy_offer(tab)
  for sentence in sentences { expect copied.contains(sentence) }
  tab.click("Download CSV")
  expect tab.downloads()[0].text().lines()[1..]
    == [`2027-03-15,Sterile dressings,,145,400,58000,"Dry, below 35 °C",2027-07-31`]

  for is_printing in [true, false] {
    tab.set_printing(is_printing)
    for sentence in sentences {
      expect tab.is_visible(css(".sheet :is(p, li)", text: sentence))
    }
  }

  set_margin(tab, "None")
  plain = copy_offer(tab)
  expect not tab.screen().lower_ascii().contains("margin") and tab.is_visible(promise)
  expect plain.ends_with("{promise}\n\n{terms}") and not plain.contains("slower")
}

test "the final offer gives each margin that differs, even if there's nothing to deliver" {
  tab = open_with([
    each(
      lot_of(:gloves, 700, "2027-04-01", "2028-10-31"),
      lot_of(:rapid_tests, 20, "2027-06-01", "2027-08-31"),
    ),
  ])
  set_margin(tab, "50%")
  set_own_margin(tab, "Exam gloves", "None")
  tab.click("Final offer")
  expect tab.texts(css(".sheet .margins"))
    == [margin_note("none for exam gloves and 50% for every other supply")]
}

test "an offer that only fits by January's figures says so, and is weighed again in February" {
  first = open_empty_page(today: "2027-01-31")
  fill_in(first, "PCR test kits", 182, "2027-03-15", "2028-04-30")
  first.type("It can arrive", "Only on that date")
  first.click("Save lot")
  first.click("Final offer")
  january = terms_for("January 2027", "Jan 31, 2027")
  expect first.texts(css(".headline")) == ["All 182 cartons can be put to use."]
  expect first.is_visible(january) and copy_offer_lines(first).has(january)
  first.close()
  wait(24h)

  tab = open_page(today: "2027-01-31")
  tab.click("Final offer")
  february = terms_for("February 2027", "Feb 28, 2027")
  expect instructions(tab) == ["Deliver 140 cartons on Mar 15, 2027."]
  expect tab.is_visible(february) and copy_offer_lines(tab).has(february)

  set_margin(tab, "20%")
  expect tab.is_visible(february) and copy_offer_lines(tab).has(february)
}

fn line_after_promise(lines: [Text]) -> Text? {
  lines.get(try lines.find_where(line => line.contains("no store overflows")) + 1)
}

test "wherever the promise is made, its terms follow it, whatever the month and the margin" {
  set_time_limit(120s)
  (today, expected) = each(
    ("2027-01-01", terms_for("January 2027", "Jan 31, 2027")),
    ("2027-04-30", terms_for("April 2027", "Apr 30, 2027")),
    ("2027-12-31", terms_for("December 2027", "Dec 31, 2027")),
    ("2028-02-09", terms_for("February 2028", "Feb 29, 2028")),
  )

  tab = open_page(today: today)
  tab.click("Final offer")
  for margin in ["10%", "None"] {
    set_margin(tab, margin)
    expect line_after_promise(tab.texts(css(".sheet p"))) == expected
    expect line_after_promise(copy_offer_lines(tab)) == expected
  }

  tab.set_printing(true)
  expect tab.is_visible(expected)
}
