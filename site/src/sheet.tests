import test_tabs { css, open_tab }
import ./day { Day }
import ./helpers { kitchen, noon_day, rectangle }
import ./page_helpers { open_day, step }

with test_tabs

test "the printout has each stop's times, and the unplaced stops" {
  tab = open_tab("/")
  tab.click("Skip to result")
  expect not tab.is_visible(css(".day-sheet")) and tab.is_visible(css(".app"))
  tab.click("Print version 14")
  tab.set_printing(true)
  expect not tab.is_visible(css(".app"))
  expect tab.texts(css(".summary")) == [
    "11 stops and 140 min of driving. Leave the office at 08:00, and be back at 16:04 after a last drive of 9 min.",
  ]
  rows = tab.texts(css(".day-sheet tbody tr"))
  expect rows.size == 11 and rows[2] == "3. Curry Leaf 19 min 09:34 10:00 10:25 10:00–12:30"
  expect tab.texts(css(".day-sheet li")) == [
    "Early Bird Bakery (25 min, may start 08:00–10:00). There's no place for it on this route that keeps all the hours.",
  ]
}

test "while a rejected trial shows, the version that it failed to beat is printed" {
  tab = open_tab("/")
  step(tab, 5)
  tab.click("Previous trial")
  tab.set_printing(true)
  expect tab.texts(css("h1")) == ["Inspection round, version 3"]
  expect tab.texts(css(".day-sheet tbody tr > :first-child"))
    == ["1. Dawn Donuts", "2. Golden Wok", "3. Noodle Bar"]
  expect tab.count(css(".day-sheet li")) == 9 and tab.count(css(".day-sheet .marker.unplaced")) == 9
}

// She can get to the Bakery or the Grill in time, but not both. She misses the Cafe's first period,
// and the Diner's is over before she sets out.
fn awkward_day() -> Day {
  day = rectangle(bakery: "08:00-08:10", grill: "08:00-08:10", cafe: "07:00-08:05 09:00-10:00")
  diner = kitchen("Diner", 20, 2, hours: "05:00-07:00", visit_minutes: 45)
  Day { ..day, restaurants: day.restaurants + [diner] }
}

test "each start is printed beside all of its kitchen's hours" {
  tab = open_day(awkward_day())
  tab.click("Skip to result")
  tab.set_printing(true)
  expect tab.texts(css(".day-sheet tr")) == [
    "Stop Drive Arrive Start Leave May start",
    "1. Bakery 6 min 08:06 08:06 08:16 08:00–08:10",
    "2. Cafe 10 min 08:26 09:00 09:10 07:00–08:05, 09:00–10:00",
  ]
}

test "an earlier version is printed with its own reason for each unplaced stop" {
  tab = open_day(awkward_day())
  tab.click("Skip to result")
  tab.click("Version 1: 1 stop, 12 min of driving")

  // The trial that's showing has the Grill on its route, which mustn't get onto the paper.
  step(tab, 1)
  tab.set_printing(true)
  expect tab.texts(css(".day-sheet > :is(h1, h2, p)")) == [
    "Inspection round, version 1",
    "1 stop and 12 min of driving. Leave the office at 08:00, and be back at 08:22 after a last drive of 6 min.",
    "Unplaced stops (3)",
  ]
  expect tab.texts(css(".day-sheet li")) == [
    "Grill (10 min, may start 08:00–08:10). There's no place for it on this route that keeps all the hours.",
    "Cafe (10 min, may start 07:00–08:05, 09:00–10:00). It would still fit on this route.",
    "Diner (45 min, may start 05:00–07:00). It won't fit in your day, even as the only stop.",
  ]
}

// With the box ticked, she leaves at 09:54 for version 1, which has just the Bakery.
test "a stop that only fits if she leaves sooner is printed with the time to leave by" {
  set_time_limit(120s)
  (hours, leaves_later, reason) = each(
    ("08:00-08:30", true, "It would fit on this route if you left by 08:14."),
    ("08:00-08:30", false, "It would still fit on this route."),
    ("08:00-10:09", true, "It would fit on this route if you left by 09:53."),
    ("08:00-10:10", true, "It would still fit on this route."),
    ("08:00-08:30 14:00-15:00", true, "It would still fit on this route."),
  )
  bakery = kitchen("Bakery", 5, 2, hours: "10:00-12:00", visit_minutes: 30)
  donuts = kitchen("Donuts", 2, 10, hours: hours, visit_minutes: 30)
  tab = open_day(Day { ..noon_day(), restaurants: [bakery, donuts], leaves_later })
  step(tab, 1)
  tab.set_printing(true)
  leaves = if leaves_later { "09:54" } else { "08:00" }
  expect tab.has_text(css(".summary"), "Leave the office at {leaves},")
  expect tab.texts(css(".day-sheet li"))
    == ["Donuts (30 min, may start {hours.replace("-", "–").replace(" ", ", ")}). {reason}"]
}

test "the printed map has the route alone, without what its trial added or dropped" {
  tab = open_day(rectangle())
  step(tab, 3)
  tab.set_printing(true)
  expect tab.count(css(".day-sheet .leg")) == 4 and tab.count(css(".day-sheet .leg.added")) == 0
}

test "the printout says when nothing is left out, and when there are no stops" {
  tab = open_day(rectangle())
  tab.set_printing(true)
  expect tab.texts(css(".day-sheet > :is(h2, p)"))
    == ["0 stops and 0 min of driving.", "Unplaced stops (3)"]
  tab.set_printing(false)
  tab.click("Skip to result")
  tab.set_printing(true)
  expect tab.texts(css(".day-sheet > :is(h2, p)"))[1..]
    == ["Unplaced stops (0)", "Every restaurant is on the route."]
}

test "a name with no spaces doesn't push the times off the paper" {
  tab = open_day(Day { restaurants: [kitchen("Cafe".repeat(40), 1, 1)] })
  tab.click("Skip to result")
  tab.resize(720, 1000)
  tab.set_printing(true)
  times = tab.bounding_box(css(".day-sheet td:last-child"))
  expect times.x + times.width <= 720.0
}
