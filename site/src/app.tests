import test_tabs { css }
import ./rules/calendar { Calendar }
import ./rules/fixtures { date, lot_of }
import ./visit {
  add_lot, fill_in, instructions, open_empty_page, open_page, open_with, set_margin, set_own_margin,
}

with test_tabs

// On March 15 the ministry's cartons and the dressings take 15,882 liters of the main store. So
// only 504 cartons of gloves could keep their date, beside the other lots' 181, 182 and 40.
test "a first visit shows the example, with advice for each lot" {
  tab = open_page()
  expect tab.texts(css(".headline")) == ["1,121 of your 1,290 cartons can be put to use."]
  expect tab.texts(css(".summary dl > div"))
    == ["Useful on your dates 907", "Added by better dates 214", "Better kept back 169"]
  expect tab.texts(css(".lot .recommended")) == [
    "Send it all, on another date Deliver 600 cartons on May 3, 2027.",
    "Keep it back Even one carton would push the ministry's own stock into waste.",
    "Send part Deliver 181 cartons on Mar 15, 2027. One more carton would expire before it was used up.",
    "Send it all, in stages Deliver 182 cartons on Mar 15, 2027, then 118 on Sep 1, 2027.",
    "Send it all Deliver 40 cartons on Jul 15, 2027.",
  ]
}

test "the steps in README.md give the same figures in any month" {
  set_time_limit(120s)
  today = date("2027-01-31").plus_months(each(0..12)) else panic("that's a date")
  (first, last) = (Calendar { today }.month(5).name, Calendar { today }.month(7).name)
  tab = open_empty_page(today: "{today}")
  add_lot(tab, "Sterile dressings", 200, "{first.first_day()}", "{last.last_day()}")
  expect tab.texts(css(".headline")) == ["120 of your 200 cartons can be put to use."]

  // That's 80 cartons of 400.
  tab.click("As offered")
  expect tab.texts(css(".shelf .legend li")).has("Yours, expires: 32,000")

  tab.click("See the final offer")
  expect tab.texts(css(".opening"))
    == ["We offer the Maravel Ministry of Health 120 cartons, in 1 delivery."]
}

// From February 15 through June the ministry uses 3,200 + 6,400 + 7,200 + 8,000 + 9,600 kits. Its
// own 20,400 that expire in May go first, which leaves 14,000 for the lot.
test "each lot says what would become of it as it's offered" {
  tab = open_page()
  expect tab.texts(css(".lot .legend")) == [
    "600,000 gloves gained",
    "14,000 kits displacing older stock 11,000 kits expired",
    "72,775 dressings gained 47,225 dressings expired",
    "30,000 kits gained",
    "9,600 respirators gained",
  ]

  expect tab.texts(css(".lot .eyebrow"))[..2] == ["As offered, if room were found", "As offered"]

  // The gloves overflow the main store by 680 liters in February, but it's worse once the dressings
  // come. On March 15 it has 10,452 liters of the ministry's, and 14,400 + 9,000 of the donor's.
  expect tab.texts(css(".lot .overflow"))[0].contains("by up to 5,852 L, from Mar 15, 2027")

  // The rapid test kits' bar is split as 14,000 is to 11,000.
  expect tab.attribute(css(".lot:nth-child(2) .bar .ink-displaced"), "style")?.contains("56%")
    == true

  // On March 15 the ministry has 5 cartons of PCR kits left, and 305 take 2,440 of 1,500 liters.
  expect tab.texts(css(".lot .overflow")).last()
    == "The cold room would overflow by up to 940 L, from Mar 15, 2027 to Aug 9, 2027."
}

test "an overflow that lasts one day is given by that day" {
  tab = open_with([lot_of(:pcr_tests, 188, "2027-11-01", "2028-12-31")], today: "2027-01-09")
  expect tab.texts(css(".lot .overflow"))
    == ["The cold room would overflow by up to 4 L, on Nov 1, 2027."]
  expect instructions(tab) == ["Deliver 187 cartons on Nov 1, 2027."]
}

test "every tab and the form fit a phone, and a small laptop" {
  tab = open_page()
  tab.resize(each(360, 1000), 800)
  if each(false, true) {
    set_margin(tab, "20%")
    set_own_margin(tab, "IV saline", "None")
  }

  for name in ["Final offer", "Ministry's stock", "Forecast"] {
    tab.click(name)
    expect not tab.overflows_horizontally(css("html"))
  }

  tab.click("Change Exam gloves GL-2210")
  expect not tab.overflows_horizontally(css("dialog"))
}

test "the largest lot that can be entered is weighed like any other" {
  tab = open_empty_page()
  fill_in(tab, "Exam gloves", 50_000, "2028-12-31", "9999-12-31")
  tab.type("Units per carton", "20000")
  tab.type("Liters per carton", "2000")
  tab.click("Save lot")

  // The forecast's last day needs 60,000 / 31 gloves, rounded up.
  expect tab.texts(css(".lot .legend li"))
    == ["1,936 gloves gained", "999,998,064 gloves left after two years"]
  expect tab.texts(css(".reason"))
    == ["Even one carton wouldn't be used up in the two years that the ministry plans for."]
}

test "a saved offer that can't be read is reported, and the page still works" {
  tab = open_page()
  tab.store(:local, "donation", `{"lots":[{"id":1,"cartons":-3}]}`)
  expect tab.is_visible("The offer that was saved in this browser couldn't be read.")
  expect tab.count(css(".lot")) == 5
}

test "a lot isn't lost if the browser won't save it" {
  tab = open_empty_page()
  tab.set_storage_full(true)
  add_lot(tab, "Exam gloves", 5, "2027-06-01", "2028-08-31")
  expect tab.count(css(".lot")) == 1
    and tab.is_visible("Your changes couldn't be saved on this device.")
}

test "random clicking and typing breaks nothing" {
  set_time_limit(180s)
  tab = open_page()
  tab.set_frame_rate(4)
  tab.run_random_steps(120)
}
