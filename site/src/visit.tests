// What the page's tests share.
import clock { FakeClock }
import test_tabs { BrowserTab, open_tab }
import ./rules/fixtures { date }

// Opens the page at noon on January 8, 2027, the day for which the tests' figures were worked out.
pub fn open_page() -> BrowserTab {
  noon = date("2027-01-08").start_of_day() + 12h
  with Clock = (FakeClock { ms: noon.ms() }) { open_tab("/") }
}
