import test_tabs { css }
import ./visit { open_page }

with test_tabs

test "a first visit shows the example, with advice for each lot" {
  tab = open_page()
  expect tab.texts(css(".headline")) == ["1,121 of your 1,290 cartons can be put to use."]
  expect tab.texts(css(".lot .recommended")) == [
    "Send it all, on another date Deliver 600 cartons on May 1, 2027.",
    "Keep it back Even one carton would push the ministry's own stock into waste.",
    "Send part Deliver 181 cartons on Mar 15, 2027. One more carton would expire before it was used up.",
    "Send it all, in stages Deliver 182 cartons on Mar 15, 2027, then 118 on Sep 1, 2027.",
    "Send it all Deliver 40 cartons on Jul 15, 2027.",
  ]
}

// From February 15 through June the ministry uses 3,200 + 6,400 + 7,200 + 8,000 + 9,600 kits. Its
// own 20,400 that expire in May go first, which leaves 14,000 for the lot.
test "each lot says what would become of it as it's offered" {
  tab = open_page()
  expect tab.texts(css(".lot .legend")) == [
    "600,000 gloves gained",
    "14,000 kits displacing older stock 11,000 kits expired",
    "72,775 dressings gained 47,225 dressings expired",
    "30,000 kits gained",
    "9,600 respirators gained",
  ]

  // On March 15 the ministry has 5 cartons of PCR kits left, and 305 take 2,440 of 1,500 liters.
  expect tab.texts(css(".lot .overflow")).last()
    == "The cold room would overflow by up to 940 L, from Mar 15, 2027 to Aug 9, 2027."
}
