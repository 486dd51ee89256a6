// Offers for which the page would otherwise pick a Saturday or a Sunday.
import test_tabs { css }
import ./rules/fixtures { lot_of }
import ./visit { copy_offer, instructions, open_page, open_with }

with test_tabs

// May 1, 2027 is a Saturday, and is day 120.
test "the example's gloves come on a Monday, wherever their date is given" {
  tab = open_page()
  expect instructions(tab)[0] == "Deliver 600 cartons on May 3, 2027."

  tab.click("As recommended")
  tab.type("Day", "121")
  expect not tab.has_text(css(".news"), "You deliver 600")
  tab.type("Day", "122")
  expect tab.texts(css(".news p")) == ["May 3, 2027: You deliver 600 cartons of exam gloves."]

  tab.click("Final offer")
  expect copy_offer(tab).contains("\n- May 3, 2027: Exam gloves GL-2210, 600 cartons")
  tab.click("Download CSV")
  expect tab.downloads()[0].text().contains("\n2027-05-03,Exam gloves,GL-2210,600,")
  tab.set_printing(true)
  expect tab.is_visible(css("tbody span", text: "May 3, 2027 moved from Feb 15, 2027"))
}

test "a second delivery waits for Monday, on the card and in the form" {
  tab = open_with([lot_of(:pcr_tests, 280, "2027-03-15", "2028-12-31", timing: :can_wait)])
  advice = "Deliver 182 cartons on Mar 15, 2027, then 98 on Aug 2, 2027."
  expect instructions(tab) == [advice]
  tab.click("Change PCR test kits")
  expect tab.texts(css("dialog .instruction")) == [advice]
}

test "a lot that makes way waits for Monday, and still names the lot that it helps" {
  tab = open_with([
    lot_of(:pcr_tests, 110, "2027-02-15", "2027-12-31", timing: :can_wait),
    lot_of(:pcr_tests, 110, "2027-03-15", "2028-12-31"),
  ])

  expect tab.texts(css(".recommended")) == [
    "Send it all, on another date Deliver 110 cartons on May 3, 2027. This timing lets more of PCR test kits (110 cartons, expiring Dec 31, 2028) be used.",
    "Send it all Deliver 110 cartons on Mar 15, 2027.",
  ]
}

test "a Saturday or a Sunday that the donor typed stays" {
  tab = open_with([
    lot_of(:dressings, 100, "2027-05-01", "2027-12-31"),
    lot_of(:saline, 100, "2027-06-06", "2028-06-30", timing: :can_wait),
  ])

  expect tab.texts(css(".recommended")) == [
    "Send it all Deliver 100 cartons on May 1, 2027.",
    "Send it all Deliver 100 cartons on Jun 6, 2027.",
  ]

  tab.click("Final offer")
  expect tab.count(css("tbody tr")) == 2 and tab.count(css(".sheet .moved")) == 0
}

test "a lot that's brought forward waits for Monday, with the cartons that can still be used" {
  lot = lot_of(:dressings, 122, "2027-03-15", "2027-04-30", timing: :flexible)
  tab = open_with([lot], today: "2027-01-09")
  expect tab.texts(css(".recommended"))
    == ["Send it all, on another date Deliver 122 cartons on Jan 25, 2027."]

  // From Saturday the ministry would use 4,646 + 48,000 dressings, and from Monday 3,613 + 48,000.
  tab.click("Change Sterile dressings")
  tab.type("Cartons", "131")
  tab.click("Save lot")
  expect tab.texts(css(".recommended")) == [
    "Send part Deliver 129 cartons on Jan 25, 2027. One more carton would expire before it was used up.",
  ]
}

test "the final offer says that its dates avoid weekends, on the screen and in print" {
  tab = open_page()
  tab.click("Final offer")
  tab.set_printing(each(false, true))
  expect tab.is_visible("The delivery dates avoid weekends, except where the donor proposed one.")
}
