// Leaving later to cut her waiting, as she meets it on the page.
import test_tabs { BrowserTab, css, open_tab }
import ./app
import ./day { Day }
import ./helpers { kitchen, noon_day }
import ./page_helpers {
  choose_file, detail, figures, fill_in, headline, leave_later, move_row, notices, open_day, step,
  toggle_leave_later,
}

with test_tabs

fn is_ticked(tab: BrowserTab) -> Bool {
  tab.click("Your day")
  answer = tab.is_checked(leave_later)
  tab.click("Cancel")
  answer
}

fn lanes(tab: BrowserTab) -> List<Text> { tab.texts(css(".on-route .lane, .lane.return")) }

// The printout's summary, and then its stops.
fn printed(tab: BrowserTab) -> List<Text> {
  tab.set_printing(true)
  lines = tab.texts(css(".day-sheet .summary, .day-sheet tbody tr"))
  tab.set_printing(false)
  lines
}

const noon_result = "Result Version 3 makes 3 stops in 28 min of driving"

fn open_noon_result_and_tick() -> BrowserTab {
  tab = open_day(noon_day())
  tab.click("Skip to result")
  toggle_leave_later(tab)
  tab
}

test "the box is unticked at first, and ticking it has her arrive as the kitchen opens" {
  expect not is_ticked(open_tab("/", browser: "new"))
  bakery = kitchen("Bakery", 5, 2, hours: "10:00-12:00", visit_minutes: 30)
  tab = open_day(Day { ..noon_day(), restaurants: [bakery] })
  tab.click("Skip to result")
  expect figures(tab) == ["12 min", "114 min", "1 of 1", "08:00", "10:36"]
  toggle_leave_later(tab)
  expect figures(tab) == ["12 min", "0 min", "1 of 1", "09:54", "10:36"]
  expect lanes(tab) == ["1 Bakery 10:00", "Back at the office 10:36"]
  toggle_leave_later(tab)
  expect figures(tab) == ["12 min", "114 min", "1 of 1", "08:00", "10:36"]
}

test "ticking the box keeps her at the result, with later times on the screen and on paper" {
  set_time_limit(120s)
  tab = open_day(noon_day())
  tab.click("Skip to result")
  expect figures(tab) == ["28 min", "220 min", "3 of 3", "08:00", "13:38"]
  toggle_leave_later(tab)
  expect headline(tab) == noon_result and tab.texts(css(".tally b")) == ["4 trials"]
  expect figures(tab) == ["28 min", "0 min", "3 of 3", "11:40", "13:38"]
  expect lanes(tab)
    == ["1 Bakery 11:46", "2 Grill 12:24", "3 Cafe 13:00", "Back at the office 13:38"]
  expect printed(tab) == [
    "3 stops and 28 min of driving. Leave the office at 11:40, and be back at 13:38 after a last drive of 8 min.",
    "1. Bakery 6 min 11:46 11:46 12:16 08:00–12:30",
    "2. Grill 8 min 12:24 12:24 12:54 12:00–15:00",
    "3. Cafe 6 min 13:00 13:00 13:30 13:00–15:00",
  ]
}

test "each version has its own time to leave" {
  tab = open_noon_result_and_tick()
  tab.click("Version 2: 2 stops, 24 min of driving")
  expect figures(tab) == ["24 min", "0 min", "2 of 3", "11:16", "12:40"]
  expect lanes(tab) == ["1 Bakery 11:22", "2 Grill 12:00", "Back at the office 12:40"]
  tab.click("Version 1: 1 stop, 12 min of driving")
  expect figures(tab) == ["12 min", "0 min", "1 of 3", "08:00", "08:42"]
  tab.click("Version 0: 0 stops, 0 min of driving")
  expect figures(tab) == ["0 min", "0 min", "0 of 3", "–", "–"]
}

test "a rejected trial is drawn and explained from her earliest time" {
  set_time_limit(120s)
  tab = open_day(noon_day())
  step(tab, 2)
  before = tab.texts(css("main"))
  toggle_leave_later(tab)
  expect tab.texts(css("main")) == before and headline(tab).starts_with("Rejected")
  expect figures(tab) == ["24 min", "230 min", "2 of 3", "08:00", "13:14"]
  expect lanes(tab)[..2] == ["1 Grill 08:10 waits 230 min", "2 Bakery 12:38 8 min late"]
  expect detail(tab).contains("you'd reach Bakery at 12:38, 8 min after")
  expect tab.is_enabled("Print version 1")
}

test "so is one that keeps the hours, while the printout has its version's later times" {
  set_time_limit(120s)
  tab = open_noon_result_and_tick()
  move_row(tab, "Bakery", ["right"])
  expect headline(tab) == "Rejected Your trial: Leave out Bakery"
  expect figures(tab) == ["24 min", "254 min", "2 of 3", "08:00", "13:38"]
  expect printed(tab)[0].contains("Leave the office at 11:40")
}

test "the box is kept with the round, in its file and by New round, and Undo takes it back" {
  set_time_limit(120s)
  tab = open_noon_result_and_tick()
  shown = tab.texts(css("main"))
  tab.reload()
  expect tab.texts(css("main")) == shown and is_ticked(tab)
  tab.click("Download")
  other = open_tab("/", browser: "phone")
  choose_file(other, "monday.json", tab.downloads()[0].body)
  expect other.texts(css("main")) == shown and is_ticked(other)
  tab.click("Undo")
  expect headline(tab) == noon_result and figures(tab)[1] == "220 min" and not is_ticked(tab)
  tab.click("Redo")
  expect tab.texts(css("main")) == shown and is_ticked(tab)
  tab.click("New round")
  expect headline(tab) == "Start No restaurants yet" and is_ticked(tab)
}

test "her own version outlasts the box, but not a new earliest time" {
  set_time_limit(120s)
  tab = open_day(noon_day())
  move_row(tab, "Cafe", ["left"])
  toggle_leave_later(tab)
  expect headline(tab) == "Kept Your trial: Drive to Cafe and back" and notices(tab).is_empty()
  expect figures(tab) == ["16 min", "0 min", "1 of 3", "12:52", "13:38"]
  expect lanes(tab) == ["1 Cafe 13:00", "Back at the office 13:38"]
  fill_in(tab, "Your day", "Leave the office at", "09:00")
  expect tab.count(css(".versions li")) == 1
  expect notices(tab)[0].starts_with("Your own version was dropped")
  tab.click("Skip to result")
  expect figures(tab) == ["28 min", "0 min", "3 of 3", "11:40", "13:38"]
}

test "Your day still shows her earliest time, and saves a new one along with the box" {
  tab = open_noon_result_and_tick()
  tab.click("Your day")
  expect tab.value("Leave the office at") == "08:00"
  tab.type("Leave the office at", "09:00")
  for target in [leave_later, "Save"] { tab.click(target) }
  expect figures(tab) == ["28 min", "160 min", "3 of 3", "09:00", "13:38"]
}
