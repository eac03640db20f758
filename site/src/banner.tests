import test_tabs { css, open_tab }
import ./day { Day }
import ./helpers { at, kitchen, rectangle }
import ./page_helpers { detail, figures, headline, move_row, open_day, route, step }

with test_tabs

test "a cheaper insertion fails, and the next cheapest is kept" {
  tab = open_tab("/")
  expect headline(tab) == "Start 12 grease traps to inspect, and no route yet"
  step(tab, 4)
  expect headline(tab) == "Rejected Insert Rosa's Tacos between the office and Dawn Donuts"
  expect detail(tab)
    == "This would add 11 min of driving, but you'd reach Dawn Donuts at 09:02, "
      + "47 min after its last permitted start at 08:15."
  expect figures(tab) == ["53 min", "14 min", "4 of 12", "08:00", "10:57"]
  step(tab, 1)
  expect headline(tab) == "Kept Insert Rosa's Tacos between Dawn Donuts and Golden Wok"
  expect detail(tab)
    == "This adds 13 min of driving, and every visit starts within its hours. It's version 4."
  expect figures(tab) == ["55 min", "0 min", "4 of 12", "08:00", "10:45"]
}

test "reversals and a moved visit untangle the sample" {
  tab = open_tab("/")
  step(tab, 33)
  expect headline(tab) == "Kept Reverse the stretch from Harbor Fish Fry to Curry Leaf"
  expect detail(tab).starts_with("This saves 16 min of driving")
  step(tab, 1)
  expect detail(tab).ends_with("You'd be late for 5 other visits too.")
  step(tab, 3)
  expect headline(tab) == "Rejected Move Golden Wok to between the office and Dawn Donuts"
  expect detail(tab)
    .starts_with("This would save 8 min of driving, but you'd reach Dawn Donuts at 08:46")
  tab.click("Skip to result")
  expect headline(tab) == "Result Version 14 makes 11 stops in 140 min of driving"
  expect detail(tab).ends_with("Early Bird Bakery doesn't fit anywhere on it.")
  expect figures(tab) == ["140 min", "29 min", "11 of 12", "08:00", "16:04"]
  expect route(tab)[..3] == ["Dawn Donuts", "Golden Wok", "Curry Leaf"]
}

test "the result counts the restaurants that don't fit" {
  too_early = "06:00-07:00"
  (day, title, left_out) = each(
    (rectangle(), "Version 3 makes 3 stops in 28", "Every restaurant is on the route."),
    (
      rectangle(cafe: too_early),
      "Version 2 makes 2 stops in 24",
      "Cafe doesn't fit anywhere on it.",
    ),
    (
      rectangle(grill: too_early, cafe: too_early),
      "Version 1 makes 1 stop in 12",
      "2 restaurants don't fit anywhere on it.",
    ),
  )
  tab = open_day(day)
  tab.click("Skip to result")
  expect headline(tab) == "Result {title} min of driving"
  expect detail(tab)
    == "No single reversal or moved visit shortens it within the hours, and no trade makes room for more. {left_out}"
}

test "the figures say when she leaves, unless the route that's showing is empty" {
  tab = open_day(rectangle())
  expect tab.texts(css(".figures div"))[3..] == ["Leave at –", "Back at –"]
  step(tab, 1)
  expect tab.texts(css(".figures div"))[3..] == ["Leave at 08:00", "Back at 08:22"]
  move_row(tab, "Bakery", ["right"])
  expect headline(tab) == "Rejected Your trial: Leave out Bakery"
  expect figures(tab)[3..] == ["–", "–"]
}

test "a return after midnight is marked as the next day's" {
  bakery = kitchen("Bakery", 5, 2, hours: "23:00-23:30", visit_minutes: 60)
  tab = open_day(Day {
    ..rectangle(),
    leaves_at: at("23:00"),
    back_by: at("23:59"),
    restaurants: [bakery],
  })

  step(tab, 1)
  expect headline(tab) == "Rejected Drive to Bakery and back"
  expect detail(tab)
    == "This would add 12 min of driving, but you'd be back at 00:12 +1d, 13 min after your day ends."
  tab.click("Skip to result")
  expect headline(tab) == "Result No visit fits in your day"
}
