import test_tabs { css }
import ./visit { fill_in, open_empty_page }

with test_tabs

// The ministry uses 40 cartons of dressings a month, and its own keep until December. But if the
// lot comes in July, those were used up in March, so only July and August are left to cover.
test "the bars show what each month would allow, and picking one sets the date" {
  tab = open_empty_page()
  fill_in(tab, "Sterile dressings", 200, "2027-07-10", "2027-08-31")
  expect tab.attribute(css(".typed-month"), "aria-label") == "Jul 1, 2027: 80 cartons"
  expect tab.is_disabled("Sep 1, 2027: 0 cartons")
  expect tab.attribute("Jul 1, 2027: 80 cartons", "style")?.contains("40%") == true

  tab.click("May 1, 2027: 160 cartons")
  expect tab.value("Arrival date") == "2027-05-01"
  expect tab.texts(css("dialog .instruction")) == ["Deliver 160 cartons on May 1, 2027."]
  expect tab.has_text(css(".best"), "None of these beats Jan 8, 2027, with 200 cartons.")
}

test "picking the bar of the month that's typed moves the date to that bar's" {
  tab = open_empty_page()
  fill_in(tab, "Sterile dressings", 200, "2027-07-25", "2027-08-31")
  tab.click("Jul 1, 2027: 80 cartons")
  expect tab.texts(css("dialog .instruction")) == ["Deliver 80 cartons on Jul 1, 2027."]
}

test "whatever date is typed, each bar can be picked, and is only checked on its own date" {
  tab = open_empty_page()
  fill_in(tab, "Sterile dressings", 200, "2027-01-08", "2027-03-31")
  bars = [("Jan 8", "2027-01-08"), ("Feb 1", "2027-02-01"), ("Mar 1", "2027-03-01")]
  for typed in ["2027-01-08", "2027-01-31", "2027-02-01", "2027-02-02", "2027-03-31"] {
    for (day, date) in bars {
      tab.type("Arrival date", typed)
      bar = css(".bars [aria-label^='{day}, 2027']")
      expect (typed, date, tab.is_checked(bar)) == (typed, date, typed == date)
      tab.click(bar)
      expect tab.value("Arrival date") == date and tab.is_checked(bar)
    }
  }
}

test "the chart says so if no month would help" {
  tab = open_empty_page()
  fill_in(tab, "Rapid test kits", 20, "2027-06-01", "2027-08-31")
  expect tab.has_text(css(".best"), "No month would help.")
}
