import test_tabs { BrowserTab, css }
import ./visit { add_lot, open_empty_page, open_page }

with test_tabs

test "removals can be undone in any order, and the lots go back where they were" {
  tab = open_page()
  before = tab.texts(css(".lot"))
  tab.click("Remove Exam gloves GL-2210")
  tab.click("Remove Sterile dressings DR-8831")
  expect tab.texts(css(".headline")) == ["340 of your 390 cartons can be put to use."]

  tab.click(css(".toast:first-child button", text: "Undo"))
  tab.click("Undo")
  expect tab.texts(css(".lot")) == before
}

test "an empty offer says what to do, stays empty, and can bring the example back" {
  tab = open_empty_page()
  tab.reload()
  expect tab.texts(css(".headline")) == ["How much of your donation would be used?"]
  tab.click("Show me an example")
  expect tab.count(css(".lot")) == 5
}

// The ministry could use all 300 cartons, if the example's 600 weren't there.
test "a donor who adds a lot to the example is told so, and can remove just the example" {
  tab = open_page()
  add_lot(tab, "Exam gloves", 300, "2027-03-01", "2028-08-31")
  expect tab.texts(css(".lots [role=note]"))
    == ["This offer still counts 5 made-up lots from the example. Remove the example"]

  tab.click("Remove the example")
  expect tab.texts(css(".headline")) == ["All 300 cartons can be put to use."]
  expect tab.count(css(".lots [role=note]")) == 0
}

type Step = add | change | remove | remove_all | undo | show_example | reload

fn take_step(tab: BrowserTab, step: Step) {
  match step {
    :add => add_lot(tab, "IV saline", 5, "2027-06-01", "2028-08-31")
    :change => if tab.is_visible("Change Respirators RS-3092") {
      tab.click("Change Respirators RS-3092")
      tab.type("Lot number", "Mine")
      tab.click("Save lot")
    }
    :remove => click_if_there(tab, "Remove Exam gloves GL-2210")
    :remove_all => click_if_there(tab, "Remove all")
    :undo => if tab.count(css(".toast")) > 0 {
      tab.click(css(".toast:first-child button", text: "Undo"))
    }
    :show_example => click_if_there(tab, "Show me an example")
    :reload => tab.reload()
  }
}

fn click_if_there(tab: BrowserTab, label: Str) {
  if tab.is_visible(label) { tab.click(label) }
}

test "whatever is done, the list speaks of the example exactly while it has a made-up lot" {
  set_time_limit(120s)
  tab = open_page()
  for step in [each(Step.all), each(Step.all)] {
    take_step(tab, step)
    is_made_up = tab.texts(css(".lot h3 small")).any(code => code.contains("-"))
    is_noted = tab.texts(css(".lots > p")).any(note => note.contains("example"))
    expect (step, is_noted) == (step, is_made_up)
  }
}

test "two tabs share one offer, and a lot that one removes while the other edits it is kept" {
  (first, second) = (open_page(), open_page())
  first.click("Change Respirators RS-3092")
  first.type("Cartons", "30")
  second.click("Remove Respirators RS-3092")
  second.click("Remove Exam gloves GL-2210")
  first.click("Save lot")
  expect first.texts(css(".lot h3")) == second.texts(css(".lot h3"))
  expect second.texts(css(".headline")) == ["511 of your 680 cartons can be put to use."]
}

test "a lot isn't offered twice if one tab saves it while another removes it and undoes that" {
  (first, second) = (open_page(), open_page())
  first.click("Change Respirators RS-3092")
  first.type("Cartons", "30")
  second.click("Remove Respirators RS-3092")
  first.click("Save lot")
  second.click("Undo")
  expect second.texts(css(".headline")) == ["1,111 of your 1,280 cartons can be put to use."]
}
