import messages
import ./rules/fixtures { january, pledge }

with Intl = messages.English {}

test "each obstacle has its own reason" {
  schedule = Schedule.empty(pledge(9, 0, 9, 9)).plus(0, 2)
  obstacles: List<Obstacle> = [
    :expires_unused, :outlasts_forecast, :displaces_stock, :displaces_gift, :no_room(:cool, 31),
  ]
  expect obstacles.map(obstacle => reason(schedule, obstacle, january(), :donor)) == [
    "One more carton would expire before it was used up.",
    "One more carton wouldn't be used up in the two years that the ministry plans for.",
    "One more carton would push the ministry's own stock into waste.",
    "One more carton would leave part of another of your lots unused.",
    "One more carton wouldn't fit in the cool room on Feb 1, 2027.",
  ]
}

test "the margins are given for every supply, whether none, some or all of them differ" {
  var chosen = Margins { offer: 50 }
  expect margins(chosen) == "50% for every supply"

  chosen.set_own(:gloves, 0)
  expect margins(chosen) == "none for exam gloves and 50% for every other supply"

  for supply in Supply.all[1..] { chosen.set_own(supply, 10) }
  expect margins(chosen).ends_with("10% for rapid test kits, and 10% for PCR test kits")
}
