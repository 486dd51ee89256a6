// The terms on which the final offer's promise holds.
import test_tabs { css, wait }
import ./visit { copy_offer_lines, fill_in, instructions, open_empty_page, open_page, set_margin }

with test_tabs

fn terms(month: Str, last_day: Str) -> Text {
  "This promise needs exactly these delivery dates, and rests on the ministry's figures for {month}. The offer must be weighed again if it isn't agreed by {last_day}."
}

test "an offer that only fits by January's figures says so, and is weighed again in February" {
  first = open_empty_page(today: "2027-01-31")
  fill_in(first, "PCR test kits", 182, "2027-03-15", "2028-04-30")
  first.type("It can arrive", "Only on that date")
  first.click("Save lot")
  first.click("Final offer")
  january = terms("January 2027", "Jan 31, 2027")
  expect first.texts(css(".headline")) == ["All 182 cartons can be put to use."]
  expect first.is_visible(january) and copy_offer_lines(first).has(january)
  first.close()
  wait(24h)

  tab = open_page(today: "2027-01-31")
  tab.click("Final offer")
  february = terms("February 2027", "Feb 28, 2027")
  expect instructions(tab) == ["Deliver 140 cartons on Mar 15, 2027."]
  expect tab.is_visible(february) and copy_offer_lines(tab).has(february)

  set_margin(tab, "20%")
  expect tab.is_visible(february) and copy_offer_lines(tab).has(february)
}

test "the ministry's stock says that its figures start over" {
  tab = open_page()
  tab.click("Ministry's stock")
  expect tab.has_text(css(".stock"), "The ministry's figures start over each month.")
}

fn line_after_promise(lines: [Text]) -> Text? {
  lines.get(try lines.find_where(line => line.contains("no store overflows")) + 1)
}

test "wherever the promise is made, its terms follow it, whatever the month and the margin" {
  set_time_limit(120s)
  (today, expected) = each(
    ("2027-01-01", terms("January 2027", "Jan 31, 2027")),
    ("2027-04-30", terms("April 2027", "Apr 30, 2027")),
    ("2027-12-31", terms("December 2027", "Dec 31, 2027")),
    ("2028-02-09", terms("February 2028", "Feb 29, 2028")),
  )

  tab = open_page(today: today)
  tab.click("Final offer")
  for margin in ["10%", "None"] {
    set_margin(tab, margin)
    expect line_after_promise(tab.texts(css(".sheet p"))) == expected
    expect line_after_promise(copy_offer_lines(tab)) == expected
  }

  tab.set_printing(true)
  expect tab.is_visible(expected)
}
