import test_tabs { BrowserTab, css, wait }
import ./visit { add_lot, fill_in, instructions, open_empty_page, open_page, set_margin }

with test_tabs

test "removals can be undone in any order, and the lots go back where they were" {
  tab = open_page()
  before = tab.texts(css(".lot"))
  tab.click("Remove Exam gloves GL-2210")
  tab.click("Remove Sterile dressings DR-8831")
  expect tab.texts(css(".headline")) == ["340 of your 390 cartons can be put to use."]

  tab.click(css(".toast:first-child button", text: "Undo"))
  tab.click("Undo")
  expect tab.texts(css(".lot")) == before
}

test "an empty offer says what to do, stays empty, and can bring the example back" {
  tab = open_empty_page()
  tab.reload()
  expect tab.texts(css(".headline")) == ["How much of your donation would be used?"]
  tab.click("Show me an example")
  expect tab.count(css(".lot")) == 5
}

// The ministry could use all 300 cartons, if the example's 600 weren't there.
test "a donor who adds a lot to the example is told so, and can remove just the example" {
  tab = open_page()
  add_lot(tab, "Exam gloves", 300, "2027-03-01", "2028-08-31")
  expect tab.texts(css(".lots [role=note]"))
    == ["This offer still counts 5 made-up lots from the example. Remove the example"]

  tab.click("Remove the example")
  expect tab.texts(css(".headline")) == ["All 300 cartons can be put to use."]
  expect tab.count(css(".lots [role=note]")) == 0
}

type Step = add | change | remove | remove_all | undo | show_example | reload

fn take_step(tab: BrowserTab, step: Step) {
  match step {
    :add => add_lot(tab, "IV saline", 5, "2027-06-01", "2028-08-31")
    :change => if tab.is_visible("Change Respirators RS-3092") {
      tab.click("Change Respirators RS-3092")
      tab.type("Lot number", "Mine")
      tab.click("Save lot")
    }
    :remove => click_if_there(tab, "Remove Exam gloves GL-2210")
    :remove_all => click_if_there(tab, "Remove all")
    :undo => if tab.count(css(".toast")) > 0 {
      tab.click(css(".toast:first-child button", text: "Undo"))
    }
    :show_example => click_if_there(tab, "Show me an example")
    :reload => tab.reload()
  }
}

fn click_if_there(tab: BrowserTab, label: Str) {
  if tab.is_visible(label) { tab.click(label) }
}

test "whatever is done, the list speaks of the example exactly while it has a made-up lot" {
  set_time_limit(120s)
  tab = open_page()
  for step in [each(Step.all), each(Step.all)] {
    take_step(tab, step)
    is_made_up = tab.texts(css(".lot h3 small")).any(code => code.contains("-"))
    is_noted = tab.texts(css(".lots > p")).any(note => note.contains("example"))
    expect (step, is_noted) == (step, is_made_up)
  }
}

test "a lot isn't split if the donor will only make one delivery, and that's remembered" {
  tab = open_page()
  tab.type("Deliveries for each lot", "Just one")
  tab.reload()

  // The cold room takes 187 cartons at most, which is too few more than 182 to move the date for.
  expect instructions(tab).has("Deliver 182 cartons on Mar 15, 2027.")
}

fn add_fixed_gloves(tab: BrowserTab, arrives: Str) {
  fill_in(tab, "Exam gloves", 5, arrives, "2028-08-31")
  tab.type("It can arrive", "Only on that date")
  tab.click("Save lot")
}

test "a saved lot whose only date has passed is left out until it gets a new one" {
  tab = open_empty_page()
  add_fixed_gloves(tab, "2027-01-09")
  tab.close()
  wait(48h)

  later = open_page()
  expect later.is_visible(
    "This lot is left out, since its arrival date has passed. Give it a new one."
  )
  later.click("Change Exam gloves")
  expect later.is_visible("That date has passed.")
  later.type("Arrival date", "2027-02-01")
  later.click("Save lot")
  expect later.texts(css(".headline")) == ["All 5 cartons can be put to use."]
}

// Saves some gloves for January 9 and some dressings for April 1, and comes back on January 10.
fn reopen_with_gloves(timing: Str, expires: Str) -> BrowserTab {
  tab = open_empty_page()
  fill_in(tab, "Exam gloves", 700, "2027-01-09", expires)
  tab.type("It can arrive", timing)
  tab.click("Save lot")
  add_lot(tab, "Sterile dressings", 7, "2027-04-01", "2027-12-31")
  tab.close()
  wait(48h)
  open_page()
}

test "a lot that can wait stays in the offer once its date has passed" {
  tab = reopen_with_gloves(each("That date or later", "Sooner or later"), "2028-10-31")
  expect tab.texts(css(".headline")) == ["All 707 cartons can be put to use."]
  expect tab.texts(css(".summary dl > div"))
    == ["Useful on your dates 447", "Added by better dates 260", "Better kept back 0"]
  expect instructions(tab)
    == ["Deliver 700 cartons on Apr 1, 2027.", "Deliver 7 cartons on Apr 1, 2027."]
  expect tab.texts(css(".lot .alert"))
    == ["Jan 9, 2027 has passed, so this lot is weighed as if it were proposed for Jan 25, 2027."]

  tab.click("Change Exam gloves")
  tab.click("Save lot")
  expect tab.value("Arrival date") == "2027-01-09" and tab.is_visible("That date has passed.")
}

test "a lot whose date has passed is cut by the margin on its new date, and moved from the typed one" {
  first = open_empty_page(today: "2027-01-09")
  add_lot(first, "Sterile dressings", 150, "2027-01-11", "2027-04-30")
  set_margin(first, "20%")
  first.close()
  wait(72h)

  tab = open_page(today: "2027-01-09")
  expect tab.texts(css(".lot .alert"))
    == ["Jan 11, 2027 has passed, so this lot is weighed as if it were proposed for Jan 26, 2027."]
  expect instructions(tab) == ["Deliver 102 cartons on Jan 26, 2027."]
  expect tab.has_text(css(".lot .reason"), "The margin for slower use holds this lot back")
  expect tab.texts(css(".summary .cost"))
    == ["25 more cartons would be recommended with no margin."]

  tab.click("Final offer")
  expect tab.texts(css("tbody tr > :first-child")) == ["Jan 26, 2027 moved from Jan 11, 2027"]
}

test "a lot that's left out is still counted, as kept back" {
  (timing, expires) =
    each(("Only on that date", "2028-10-31"), ("That date or later", "2027-01-23"))
  tab = reopen_with_gloves(timing, expires)
  expect tab.texts(css(".headline")) == ["7 of your 707 cartons can be put to use."]
  expect tab.texts(css(".summary dl > div"))
    == ["Useful on your dates 7", "Added by better dates 0", "Better kept back 700"]
  expect tab.texts(css(".lot .alert"))
    == ["This lot is left out, since its arrival date has passed. Give it a new one."]
}

test "a page that's left open overnight notices the new day" {
  tab = open_empty_page()
  add_fixed_gloves(tab, "2027-01-08")
  expect tab.count(css(".recommended")) == 1
  wait(13h)
  expect tab.count(css(".recommended")) == 0
}

test "two tabs share one offer, and a lot that one removes while the other edits it is kept" {
  (first, second) = (open_page(), open_page())
  first.click("Change Respirators RS-3092")
  first.type("Cartons", "30")
  second.click("Remove Respirators RS-3092")
  second.click("Remove Exam gloves GL-2210")
  first.click("Save lot")
  expect first.texts(css(".lot h3")) == second.texts(css(".lot h3"))
  expect second.texts(css(".headline")) == ["511 of your 680 cartons can be put to use."]
}

test "a lot isn't offered twice if one tab saves it while another removes it and undoes that" {
  (first, second) = (open_page(), open_page())
  first.click("Change Respirators RS-3092")
  first.type("Cartons", "30")
  second.click("Remove Respirators RS-3092")
  first.click("Save lot")
  second.click("Undo")
  expect second.texts(css(".headline")) == ["1,111 of your 1,280 cartons can be put to use."]
}
