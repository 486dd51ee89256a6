import test_tabs { BrowserTab, css }
import ./visit { open_page }

with test_tabs

// The ministry has 140,000 kits and needs 192,000. It has 80,000 that expire by the end of
// September, and needs only 74,400 until then.
test "the page opens on the lot that only displaces older stock, and counts no gain for it" {
  tab = open_page()
  expect tab.texts(css(".sum"))
    == ["14,000 of yours used − 14,000 pushed into waste = 0 kits gained"]
  expect tab.texts(css(".shelf .legend li")) == [
    "Ministry's, used: 120,400",
    "Yours, used: 14,000",
    "Ministry's, expires anyway: 5,600",
    "Ministry's, pushed into waste: 14,000",
    "Yours, expires: 11,000",
  ]
  expect tab.texts(css(".use .legend li"))
    == ["From the ministry's stock: 120,400", "From yours: 14,000", "Not covered: 57,600"]

  tab.click("As recommended")
  expect tab.texts(css(".sum"))
    == ["With none donated, the ministry is 57,600 kits short over the two years."]
  expect tab.texts(css(".shelf .legend li"))
    == ["Ministry's, used: 134,400", "Ministry's, expires anyway: 5,600"]
}

fn row(tab: BrowserTab, number: Int) -> List<Text> {
  tab.texts(css("tbody tr:nth-child({number}) :is(td, th)"))
}

// The lot's 181 cartons are 72,400 dressings. They meet 8,775 of March's need, then three whole
// months, and then 15,625 of July's.
test "the table has each month of the chosen supply and future" {
  tab = open_page()
  tab.click(css(".supplies button", text: "Sterile dressings"))
  tab.click("Month by month, in figures")
  expect tab.count(css("details tbody tr")) == 24
  expect row(tab, 3) == ["March 2027", "16,000", "7,225", "8,775", "0", "0", "0"]
  expect row(tab, 7) == ["July 2027", "16,000", "0", "16,000", "0", "0", "47,225"]

  tab.click("As recommended")
  expect row(tab, 7) == ["July 2027", "16,000", "375", "15,625", "0", "0", "0"]
  expect row(tab, 8) == ["August 2027", "16,000", "4,400", "0", "11,600", "0", "0"]
}

// On March 15, which is day 73, there are 4,775 + 120,000 dressings on a chart that goes to
// 160,000. The 47,225 that will expire are stacked on the 77,550 that will be used.
test "the charts are drawn from the same figures" {
  tab = open_page()
  tab.click(css(".supplies button", text: "Sterile dressings"))
  expect tab.texts(css(".reading")) == ["124,775 dressings on Mar 15, 2027"]
  expect tab.texts(css(".shelf .gridline")) == ["80K", "160K"]

  outline = tab.attribute(css(".shelf path.ink-expired"), "d") else ""
  expect outline.contains("L73 22.02L") and outline.contains("L73 51.53L")

  // April begins on day 90 of 731. In September nothing is covered, and in March it all is.
  expect tab.attribute(css(".shelf .axis span:nth-child(2)"), "style")?.contains("12.31") == true
  expect tab.attribute(css(".months div:nth-child(9) .ink-unmet"), "style")?.contains("100%")
    == true
  expect tab.attribute(css(".months div:nth-child(3) .ink-unmet"), "style")?.contains(" 0%") == true

  march = tab.bounding_boxes(css(".months div:nth-child(3) span:not(.ink-unmet)"))
  expect (march[0].height / march[1].height - 8_775.0 / 7_225.0).abs() < 0.01
}
