import test_tabs { BrowserTab, css }
import ./visit { fill_in, open_empty_page }

with test_tabs

// The ministry uses 40 cartons of dressings a month, and its own keep until December. But if the
// lot comes in July, those were used up in March, so only July and August are left to cover.
test "the bars show what each month would allow, and picking one sets the date" {
  tab = open_empty_page()
  fill_in(tab, "Sterile dressings", 200, "2027-07-10", "2027-08-31")
  expect tab.attribute(css(".typed-month"), "aria-label") == "Jul 1, 2027: 80 cartons"
  expect tab.is_disabled("Sep 1, 2027: 0 cartons")
  expect tab.attribute("Jul 1, 2027: 80 cartons", "style")?.contains("40%") == true

  // From Monday, May 3, the ministry uses 14,968 + 3 × 16,000 dressings.
  tab.click("May 3, 2027: 157 cartons")
  expect tab.value("Arrival date") == "2027-05-03"
  expect tab.texts(css("dialog .instruction")) == ["Deliver 157 cartons on May 3, 2027."]
  expect tab.has_text(css(".best"), "None of these beats Jan 8, 2027, with 200 cartons.")
}

test "picking the bar of the month that's typed moves the date to that bar's" {
  tab = open_empty_page()
  fill_in(tab, "Sterile dressings", 200, "2027-07-25", "2027-08-31")
  tab.click("Jul 1, 2027: 80 cartons")
  expect tab.texts(css("dialog .instruction")) == ["Deliver 80 cartons on Jul 1, 2027."]
}

test "whatever date is typed, each bar can be picked, and is only checked on its own date" {
  tab = open_empty_page()
  fill_in(tab, "Sterile dressings", 200, "2027-01-08", "2027-03-31")
  bars = [("Jan 8", "2027-01-08"), ("Feb 1", "2027-02-01"), ("Mar 1", "2027-03-01")]
  for typed in ["2027-01-08", "2027-01-31", "2027-02-01", "2027-02-02", "2027-03-31"] {
    for (day, date) in bars {
      tab.type("Arrival date", typed)
      bar = css(".bars [aria-label^='{day}, 2027']")
      expect (typed, date, tab.is_checked(bar)) == (typed, date, typed == date)
      tab.click(bar)
      expect tab.value("Arrival date") == date and tab.is_checked(bar)
    }
  }
}

test "the chart says so if none of its dates would help" {
  tab = open_empty_page()
  fill_in(tab, "Rapid test kits", 20, "2027-06-01", "2027-08-31")
  expect tab.has_text(css(".best"), "None of the chart's dates would help.")
}

fn open_with_saline(today: Str, arrives: Str = "2027-05-15") -> BrowserTab {
  tab = open_empty_page(today: today)
  fill_in(tab, "IV saline", 500, arrives, "2028-03-31")
  tab
}

// Picks the bar of a month of 2027, and returns the arrival date that it sets.
fn pick_month(tab: BrowserTab, month: Int) -> Text {
  tab.click(css(".bars input:nth-child({month})"))
  tab.value("Arrival date")
}

test "each bar is for its month's first weekday" {
  tab = open_with_saline("2027-01-08")
  expect tab.has_text(css(".best"), "None of these beats May 3, 2027, with 500 cartons.")
  expect [1, 5, 6, 8].map(month => pick_month(tab, month))
    == ["2027-01-08", "2027-05-03", "2027-06-01", "2027-08-02"]
}

test "this month's bar is for the first weekday from today on" {
  (today, date) =
    each(("2027-01-09", "2027-01-11"), ("2027-01-10", "2027-01-11"), ("2027-01-29", "2027-01-29"))
  expect pick_month(open_with_saline(today), 1) == date
}

test "a month with no weekday left keeps its place, but can't be picked" {
  today = each("2027-01-30", "2027-01-31")
  tab = open_with_saline(today, arrives: each("2027-05-15", today))
  expect tab.count(css(".bars input")) == 24 and tab.count(css(".bars :checked")) == 0
  expect tab.is_disabled("January 2027: no weekday left")
  expect pick_month(tab, 2) == "2027-02-01" and tab.count(css(".bars :checked")) == 1
}

test "a month can't be picked if the lot expires before its first weekday" {
  tab = open_empty_page()
  fill_in(tab, "Sterile dressings", 200, "2027-05-01", "2027-05-02")
  expect tab.is_disabled("May 3, 2027: 0 cartons")
  expect tab.texts(css("dialog .instruction")) == ["Deliver 2 cartons on May 1, 2027."]
}

// The lot expires before Monday, which is the first of the chart's dates.
test "the chart doesn't deny that a typed date between its own would help" {
  tab = open_empty_page(today: "2027-01-09")
  fill_in(tab, "Sterile dressings", 2, "2027-01-09", "2027-01-10")
  expect tab.texts(css("dialog .instruction")) == ["Deliver 2 cartons on Jan 9, 2027."]
  expect tab.texts(css(".best")) == ["None of the chart's dates would help."]
}

// Each bar's date and cartons. A month with no weekday left has neither.
fn bars(tab: BrowserTab) -> List<(Text, Int)> {
  List
    .filled_by(24, at => tab.attribute(css(".bars input:nth-child({at + 1})"), "aria-label"))
    .filter_map(label => {
      (date, rest) = (try label).cut_text(": ")
      (Text(date), try (try rest).cut(' ').0.to_int())
    })
}

// Some of these lots help on no date, some on a bar's, and some only on a date between the bars.
test "the chart's sentence is true of its bars, and speaks of no other date" {
  tab = open_empty_page(today: each("2027-01-09", "2027-01-30"))
  fill_in(tab, "Sterile dressings", 200, "2027-01-30", "2027-01-31")
  for supply in ["Sterile dressings", "Rapid test kits", "PCR test kits"] {
    tab.type("Supply", supply)
    for expires in ["2027-01-31", "2027-02-01", "2027-08-31"] {
      tab.type("Expiry date", expires)
      helpful = bars(tab).filter(bar => bar.1 > 0)
      expected: Text = if helpful.min_by(bar => -bar.1) is some((date, cartons)) {
        "None of these beats {date}, with {cartons.with_noun("carton", "cartons")}. That's for this lot on its own, in one delivery."
      } else {
        "None of the chart's dates would help."
      }

      expect tab.texts(css(".best")) == [expected]
    }
  }
}
