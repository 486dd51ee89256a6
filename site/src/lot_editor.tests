import test_tabs { BrowserTab, css }
import ./rules/ministry
import ./visit { add_lot, fill_in, open_empty_page, open_page }

with test_tabs

const packing_labels: List<Text> = ["Units per carton", "Liters per carton", "Storage"]

// From June 1 through August the ministry is short of 48,000 dressings, which is 192 cartons
// of 250.
test "a new lot is previewed as it's typed, and gets the same advice once it's saved" {
  tab = open_empty_page()
  fill_in(tab, "Sterile dressings", 200, "2027-06-01", "2027-08-31")
  tab.type("Lot number", "  B-7 ")
  tab.type("Units per carton", "250")

  advice = "Send part Deliver 192 cartons on Jun 1, 2027. One more carton would expire before it was used up."
  expect tab.texts(css("dialog .recommended")) == [advice]
  tab.click("Save lot")
  expect tab.texts(css(".recommended")) == [advice]
  expect tab.texts(css(".lot h3")) == ["Sterile dressings B-7"]
  expect tab.texts(css(".lot .facts span")) == [
    "200 cartons of 250, for the main store",
    "Arrives Jun 1, 2027 or later",
    "Expires Aug 31, 2027",
  ]
}

// The cold room holds 1,500 liters, and the ministry's own kits are gone by June.
test "a lot's storage and its cartons' size decide how many fit" {
  tab = open_empty_page()
  fill_in(tab, "Sterile dressings", 100, "2027-06-01", "2027-08-31")
  tab.type("It can arrive", "Only on that date")
  tab.type("Storage", "Cold room: 2 to 8 °C")
  tab.type("Liters per carton", "70")
  tab.click("Save lot")
  expect tab.texts(css(".recommended")) == [
    "Send part Deliver 21 cartons on Jun 1, 2027. One more carton wouldn't fit in the cold room on Jun 1, 2027.",
  ]
}

// The arrow keys choose each supply on the way, and dressings are usually packed 400 to a carton.
test "a typed pack size stays while the donor steps through the supplies" {
  tab = open_empty_page()
  tab.click("Add a lot")
  tab.type("Units per carton", "400")
  for supply in ["Respirators", "Sterile dressings", "IV saline"] { tab.type("Supply", supply) }
  expect tab.value("Units per carton") == "400"
}

fn packing_in(tab: BrowserTab) -> List<Text> { packing_labels.map(label => tab.value(label)) }

fn usual_for(supply: Supply) -> List<Text> {
  usual = ministry.usual_packing(supply)
  ["{usual.pack_size}", "{usual.liters}", usual.store.name]
}

test "whichever supplies are chosen, what the donor entered stays and the rest is the usual" {
  set_time_limit(120s)
  tab = open_empty_page()
  for at, label in packing_labels {
    for like in Supply.all {
      entered = usual_for(like)[at]
      tab.click("Add a lot")

      // A select says nothing when the option that it already has is picked.
      if label == "Storage" { tab.type(label, "cold") }
      tab.type(label, entered)
      for supply in Supply.all {
        tab.type("Supply", supply.label)
        var expected = usual_for(supply)
        expected[at] = entered
        expect packing_in(tab) == expected
      }

      tab.click("Cancel")
    }
  }
}

test "a saved lot keeps its packing, whichever supply it's changed to" {
  tab = open_page()
  tab.click("Change PCR test kits PC-1164")
  for supply in Supply.all {
    tab.type("Supply", supply.label)
    expect packing_in(tab) == ["100", "8", "cold"]
  }
}

test "an unfinished form says what's missing, and saves nothing until that's mended" {
  tab = open_empty_page()
  tab.click("Add a lot")
  expect tab.count(css(".field-error")) == 0
  tab.click("Save lot")
  expect tab.texts(css(".field-error")) == [
    "Enter a whole number from 1 to 50,000.",
    "Enter the expiry date.",
    "Enter the arrival date.",
  ]
  expect tab.is_focused("Cartons") and tab.count(css(".lot")) == 0

  tab.type("Cartons", "5")
  tab.type("Expiry date", "2027-05-01")
  tab.type("Arrival date", "2027-05-02")
  expect tab.texts(css(".field-error")) == ["It would expire before it arrives."]
  tab.type("Arrival date", "2027-01-07")
  expect tab.texts(css(".field-error")) == ["That date has passed."]
  tab.type("Arrival date", "2027-01-08")
  tab.double_click("Save lot")
  expect tab.count(css(".lot")) == 1
}

test "part of a carton can't be offered" {
  tab = open_empty_page()
  fill_in(tab, "Exam gloves", 5, "2027-06-01", "2028-08-31")
  tab.type("Cartons", each("2.5", "many", "0", "-4", "50001"))
  tab.click("Save lot")
  expect tab.is_visible("Save lot") and tab.count(css(".lot")) == 0
}

test "24.5 liters gets the form's own sentence" {
  tab = open_empty_page()
  fill_in(tab, "Exam gloves", 5, "2027-06-01", "2028-08-31")
  tab.type("Liters per carton", "24.5")
  tab.click("Save lot")
  expect tab.texts(css("#problem-liters")) == ["Enter a whole number from 1 to 2,000."]
  expect tab.count(css(".lot")) == 0
}

test "with 24.5 liters, the preview waits for those, and not for the cartons or the dates" {
  tab = open_empty_page()
  fill_in(tab, "Exam gloves", 5, "2027-06-01", "2028-08-31")
  tab.type("Liters per carton", "24.5")
  expect tab.texts(css(".waiting")) == [
    "Once you've entered or corrected the liters per carton, you'll see here how much of this lot could be used.",
  ]
}

test "whichever fields are blank or wrong, the preview names just those" {
  set_time_limit(120s)
  fields: List<(Text, Text, Text)> = [
    ("Cartons", "5", "2.5"),
    ("Units per carton", "1000", "0"),
    ("Liters per carton", "24", "24.5"),
    ("Expiry date", "2028-08-31", "2027-01-07"),
    ("Arrival date", "2027-06-01", "2027-01-07"),
  ]

  is_blank = each(false, true)
  tab = open_empty_page()
  tab.click("Add a lot")
  for choice in 1..32 {
    var at_fault = List<Text>()
    for at, (label, right, wrong) in fields {
      is_at_fault = (choice >> at) & 1 == 1
      tab.type(label, if not is_at_fault { right } else if is_blank { "" } else { wrong })
      if is_at_fault { at_fault.push(label) }
    }

    sentence = tab.texts(css(".waiting"))[0]
    labels = fields.map(field => field.0)
    expect labels.filter(label => sentence.contains(label.lower_ascii())) == at_fault
  }
}

test "whatever is wrong with a count, it stays in its field with the form's sentence under it" {
  set_time_limit(120s)
  (label, field, most) = each(
    ("Cartons", "cartons", "50,000"),
    ("Units per carton", "pack_size", "20,000"),
    ("Liters per carton", "liters", "2,000"),
  )

  tab = open_page()
  before = tab.texts(css(".lot .facts"))
  if each(true, false) {
    fill_in(tab, "Exam gloves", 5, "2027-06-01", "2028-08-31")
  } else {
    tab.click("Change Respirators RS-3092")
  }

  for typed in [
    "24.5", "24,5", ".5", "1/2", "1e3", "24 L", "many", "", "0", "-4", "99999999999999999999",
  ] {
    tab.type(label, typed)
    tab.click("Save lot")
    expect tab.texts(css("#problem-{field}")) == ["Enter a whole number from 1 to {most}."]
    expect tab.value(label) == typed and tab.is_focused(label)
    expect tab.texts(css(".lot .facts")) == before and not tab.screen().contains("valid.")
  }

  tab.type(label, "1,000")
  tab.click("Save lot")
  expect not tab.is_visible("Save lot")
}

test "bad counts stay while the rest of the form is filled in, and each gets its sentence" {
  tab = open_empty_page()
  tab.click("Add a lot")
  tab.type("Liters per carton", "24.5")
  tab.press("tab")
  tab.type("Cartons", "2.5")
  tab.click("Lot number")
  tab.type("Supply", "Respirators")
  tab.type("Expiry date", "2028-08-31")
  tab.type("Arrival date", "2027-06-01")
  tab.press_in("Lot number", "enter")
  expect tab.texts(css(".field-error"))
    == ["Enter a whole number from 1 to 50,000.", "Enter a whole number from 1 to 2,000."]
  expect (tab.value("Cartons"), tab.value("Liters per carton")) == ("2.5", "24.5")
  expect tab.count(css(".lot")) == 0 and not tab.screen().contains("valid.")
}

test "a change replaces the lot, and a canceled one leaves no trace" {
  tab = open_page()
  tab.click("Change Respirators RS-3092")
  tab.type("Cartons", "7")
  tab.press("escape")
  expect tab.has_text(css(".headline"), "1,290 cartons")

  tab.click("Change Respirators RS-3092")
  expect tab.value("Cartons") == "40"
  tab.type("Cartons", "30")
  expect tab.texts(css("dialog .instruction")) == ["Deliver 30 cartons on Jul 15, 2027."]
  tab.click("Save lot")
  expect tab.texts(css(".headline")) == ["1,111 of your 1,280 cartons can be put to use."]
  expect tab.count(css(".lot")) == 5
}

test "the preview allows for the lots that are already offered" {
  tab = open_empty_page()
  add_lot(tab, "Sterile dressings", 100, "2027-06-01", "2027-08-30")
  fill_in(tab, "Sterile dressings", 100, "2027-06-01", "2027-08-31")
  expect tab.texts(css("dialog .instruction")) == ["Deliver 20 cartons on Jun 1, 2027."]
}
