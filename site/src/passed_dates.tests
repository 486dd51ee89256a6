// Saved lots whose arrival date has passed by the time that the page is looked at again.
import test_tabs { BrowserTab, css, wait }
import ./visit { add_lot, fill_in, instructions, open_empty_page, open_page, set_margin }

with test_tabs

fn add_fixed_gloves(tab: BrowserTab, arrives: Str) {
  fill_in(tab, "Exam gloves", 5, arrives, "2028-08-31")
  tab.type("It can arrive", "Only on that date")
  tab.click("Save lot")
}

test "a saved lot whose only date has passed is left out until it gets a new one" {
  tab = open_empty_page()
  add_fixed_gloves(tab, "2027-01-09")
  tab.close()
  wait(48h)

  later = open_page()
  expect later.is_visible(
    "This lot is left out, since its arrival date has passed. Give it a new one."
  )
  later.click("Change Exam gloves")
  expect later.is_visible("That date has passed.")
  later.type("Arrival date", "2027-02-01")
  later.click("Save lot")
  expect later.texts(css(".headline")) == ["All 5 cartons can be put to use."]
}

test "a page that's left open overnight notices the new day" {
  tab = open_empty_page()
  add_fixed_gloves(tab, "2027-01-08")
  expect tab.count(css(".recommended")) == 1
  wait(13h)
  expect tab.count(css(".recommended")) == 0
}

// Saves some gloves for January 9 and some dressings for April 1, and comes back on January 10.
fn reopen_with_gloves(timing: Str, expires: Str) -> BrowserTab {
  tab = open_empty_page()
  fill_in(tab, "Exam gloves", 700, "2027-01-09", expires)
  tab.type("It can arrive", timing)
  tab.click("Save lot")
  add_lot(tab, "Sterile dressings", 7, "2027-04-01", "2027-12-31")
  tab.close()
  wait(48h)
  open_page()
}

test "a lot that can wait stays in the offer once its date has passed" {
  tab = reopen_with_gloves(each("That date or later", "Sooner or later"), "2028-10-31")
  expect tab.texts(css(".headline")) == ["All 707 cartons can be put to use."]
  expect tab.texts(css(".summary dl > div"))
    == ["Useful on your dates 447", "Added by better dates 260", "Better kept back 0"]
  expect instructions(tab)
    == ["Deliver 700 cartons on Apr 1, 2027.", "Deliver 7 cartons on Apr 1, 2027."]
  expect tab.texts(css(".lot .alert"))
    == ["Jan 9, 2027 has passed, so this lot is weighed as if it were proposed for Jan 25, 2027."]

  tab.click("Change Exam gloves")
  tab.click("Save lot")
  expect tab.value("Arrival date") == "2027-01-09" and tab.is_visible("That date has passed.")
}

test "a lot that's left out is still counted, as kept back" {
  (timing, expires) =
    each(("Only on that date", "2028-10-31"), ("That date or later", "2027-01-23"))
  tab = reopen_with_gloves(timing, expires)
  expect tab.texts(css(".headline")) == ["7 of your 707 cartons can be put to use."]
  expect tab.texts(css(".summary dl > div"))
    == ["Useful on your dates 7", "Added by better dates 0", "Better kept back 700"]
  expect tab.texts(css(".lot .alert"))
    == ["This lot is left out, since its arrival date has passed. Give it a new one."]
}

test "a lot whose date has passed is cut by the margin on its new date, and moved from the typed one" {
  first = open_empty_page(today: "2027-01-09")
  add_lot(first, "Sterile dressings", 150, "2027-01-11", "2027-04-30")
  set_margin(first, "20%")
  first.close()
  wait(72h)

  tab = open_page(today: "2027-01-09")
  expect tab.texts(css(".lot .alert"))
    == ["Jan 11, 2027 has passed, so this lot is weighed as if it were proposed for Jan 26, 2027."]
  expect instructions(tab) == ["Deliver 102 cartons on Jan 26, 2027."]
  expect tab.has_text(css(".lot .reason"), "The margin for slower use holds this lot back")
  expect tab.texts(css(".summary .cost"))
    == ["25 more cartons would be recommended with no margin."]

  tab.click("Final offer")
  expect tab.texts(css("tbody tr > :first-child")) == ["Jan 26, 2027 moved from Jan 11, 2027"]
}

test "a lot whose date has passed is weighed for a weekday, and moved from the typed date" {
  (days_later, expected) = each((1, "Jan 25"), (2, "Jan 25"), (3, "Jan 25"), (4, "Jan 26"))
  first = open_empty_page()
  add_lot(first, "Sterile dressings", 100, "2027-01-08", "2027-12-31")
  first.close()
  wait(24h * days_later)

  tab = open_page()
  expect instructions(tab) == ["Deliver 100 cartons on {expected}, 2027."]
  expect tab.texts(css(".lot .alert")) == [
    "Jan 8, 2027 has passed, so this lot is weighed as if it were proposed for {expected}, 2027.",
  ]

  tab.click("Final offer")
  expect tab.texts(css("tbody tr > :first-child")) == ["{expected}, 2027 moved from Jan 8, 2027"]
}
