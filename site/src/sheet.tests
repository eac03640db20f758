import test_tabs { css, open_tab }
import ./page_helpers { step }

with test_tabs

test "the printout has each stop's times, and the unplaced stops" {
  tab = open_tab("/")
  tab.click("Skip to result")
  expect not tab.is_visible(css(".day-sheet")) and tab.is_visible(css(".app"))
  tab.click("Print version 14")
  tab.set_printing(true)
  expect not tab.is_visible(css(".app"))
  expect tab.texts(css(".summary")) == [
    "11 stops and 140 min of driving. Leave the office at 08:00, and be back at 16:04 after a last drive of 9 min.",
  ]
  rows = tab.texts(css(".day-sheet tbody tr"))
  expect rows.size == 11 and rows[2] == "3. Curry Leaf 19 min 09:34 10:00 10:25 10:00–12:30"
  expect tab.texts(css(".day-sheet li")) == [
    "Early Bird Bakery (25 min, may start 08:00–10:00). There's no place for it on this route that keeps all the hours.",
  ]
}

test "while a rejected trial shows, the version that it failed to beat is printed" {
  tab = open_tab("/")
  step(tab, 5)
  tab.click("Previous trial")
  tab.set_printing(true)
  expect tab.texts(css("h1")) == ["Inspection round, version 3"]
  expect tab.texts(css(".day-sheet tbody tr > :first-child"))
    == ["1. Dawn Donuts", "2. Golden Wok", "3. Noodle Bar"]
  expect tab.count(css(".day-sheet li")) == 9 and tab.count(css(".day-sheet .marker.unplaced")) == 9
}
