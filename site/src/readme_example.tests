// Follows the example in README.md, a step at a time. Change the two together.
import test_tabs { css, open_tab }
import ./app
import ./page_helpers { detail, figures, headline, step, toggle_leave_later }

with test_tabs

test "the README's example goes as it says" {
  set_time_limit(120s)
  tab = open_tab("/")
  tab.click("New round")
  tab.click("Your day")
  for field in ["Office, blocks east", "Office, blocks north"] { tab.type(field, "2") }
  tab.click("Save")
  for (name, east, north, from, until) in [
    ("Bakery", "5", "2", "08:00", "12:30"),
    ("Grill", "5", "6", "12:00", "15:00"),
    ("Cafe", "2", "6", "13:00", "15:00"),
  ] {
    tab.click("Add restaurant")
    tab.type("Name", name)
    tab.type("Blocks east", east)
    tab.type("Blocks north", north)
    tab.type("Period 1 from", from)
    tab.type("Period 1 until", until)
    tab.click("Save")
  }

  step(tab, 1)
  expect headline(tab) == "Kept Drive to Bakery and back"
  step(tab, 1)
  expect headline(tab) == "Rejected Insert Grill between the office and Bakery"
  expect detail(tab)
    == "This would add 12 min of driving, but you'd reach Bakery at 12:38, "
      + "8 min after its last permitted start at 12:30."
  tab.click("Skip to result")
  expect headline(tab) == "Result Version 3 makes 3 stops in 28 min of driving"
  expect figures(tab) == ["28 min", "220 min", "3 of 3", "08:00", "13:38"]
  toggle_leave_later(tab)
  expect figures(tab) == ["28 min", "0 min", "3 of 3", "11:40", "13:38"]
  tab.click("Print version 3")
  tab.set_printing(true)
  expect tab.texts(css(".day-sheet .summary, .day-sheet tbody tr")) == [
    "3 stops and 28 min of driving. Leave the office at 11:40, and be back at 13:38 after a last drive of 8 min.",
    "1. Bakery 6 min 11:46 11:46 12:16 08:00–12:30",
    "2. Grill 8 min 12:24 12:24 12:54 12:00–15:00",
    "3. Cafe 6 min 13:00 13:00 13:30 13:00–15:00",
  ]
}
