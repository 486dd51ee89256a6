// The order in which the donor types their lots only decides where each is listed.
import test_tabs { css }
import ./rules/fixtures { lot_of }
import ./visit { open_with }

with test_tabs

test "two lots that expire together get the same deliveries in either order, on cards that keep it" {
  fixed = lot_of(:pcr_tests, 280, "2027-06-15", "2028-12-31")
  waiting = lot_of(:pcr_tests, 450, "2027-07-15", "2028-12-31", timing: :can_wait)
  (a, b) = each((0, 1), (1, 0))
  tab = open_with(if a < b { [fixed, waiting] } else { [waiting, fixed] }, today: "2027-01-09")
  expect tab.texts(css(".headline")) == ["544 of your 730 cartons can be put to use."]
  expect tab.texts(css(".instruction"))[a] == "Deliver 187 cartons on Jun 15, 2027."
  expect tab.texts(css(".instruction"))[b]
    == "Deliver 187 cartons on Jan 3, 2028, then 170 on Jul 3, 2028."
}
