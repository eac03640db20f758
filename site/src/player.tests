import test_tabs { css, open_tab, wait }
import ./day { Period }
import ./helpers { at, noon_day }
import ./page_helpers { detail, figures, headline, move_row, open_day, route, step }

with test_tabs

test "it plays a trial at a time, until it's paused or she steps by hand" {
  tab = open_tab("/")
  tab.click("Play")
  wait(3700ms)
  expect tab.texts(css(".tally > *")) == ["Trial 4", "3 kept", "1 rejected"]
  tab.click("Pause")
  wait(10s)
  expect tab.texts(css(".tally b")) == ["Trial 4"]
  tab.click("Play")
  tab.click("Previous trial")
  wait(10s)
  expect tab.texts(css(".tally b")) == ["Trial 4"]
}

test "it stops at the result, and a replay adds no trials" {
  tab = open_tab("/")
  tab.type("Speed", "Fast")
  for button in ["Play", "Replay"] {
    tab.click(button)
    expect headline(tab) == "Kept Drive to Noodle Bar and back"
    wait(14s)
    expect tab.texts(css(".tally > *")) == ["51 trials", "14 kept", "37 rejected"]
  }
}

test "after three rejected insertions it passes over the rest, and says how many" {
  set_time_limit(120s)
  tab = open_tab("/")
  tab.click("Play")
  wait(600ms)
  var shown = List<Text>(), told = List<(Text, Text)>()
  loop {
    tally = tab.texts(css(".tally b"))[0]
    shown.push(tally)
    for notice in tab.texts(css(".story b")) { told.push((tally, notice)) }
    if not tab.is_visible("Pause") { break }
    wait(1200ms)
  }

  var expected = List<Text>()
  for (first, last) in [(1, 12), (14, 23), (33, 42)] {
    for trial in first..=last { expected.push("Trial {trial}") }
  }

  expected.push("51 trials")
  expect shown == expected
  expect told == [
    ("Trial 14", "Play passed over 1 more rejected insertion."),
    ("Trial 33", "Play passed over 9 more rejected insertions."),
    ("51 trials", "Play passed over 9 more rejected insertions."),
  ]
  expect headline(tab) == "Result Version 14 makes 11 stops in 140 min of driving"
  expect tab.attribute(css("path.rejected"), "d")?.split('M').list().size == 1 + 37
  tab.click(each("Previous trial", "Remove Luigi's"))
  expect tab.count(css(".story b")) == 0
}

test "stepping by hand shows each trial that Play would pass over" {
  tab = open_tab("/")
  step(tab, 12)
  tab.click("Next trial")
  expect tab.texts(css(".tally b")) == ["Trial 13"]
}

test "the chart has a bar for each trial, and its slider moves among them" {
  tab = open_tab("/")
  step(tab, 4)
  expect tab.attribute(css("path.kept"), "d") == "M1.2 0v18h.6V0zM2.2 0v35h.6V0zM3.2 0v42h.6V0z"
  expect tab.attribute(css("path.rejected"), "d") == "M4.2 0v53h.6V0z"
  expect tab.attribute(css("path.standing"), "d") == "M1 0V18h1V35h1V42h1V42h1"
  expect tab.texts(css(".versions [aria-pressed=true] > *")) == ["v3 · 3 stops", "42 min"]
  expect tab.attribute(css(".cursor"), "x") == "4"
  tab.type("Trial", "2")
  expect route(tab) == ["Golden Wok", "Noodle Bar"]
}

test "she steps back to a version, and the later ones are still there" {
  tab = open_tab("/")
  tab.click("Skip to result")
  tab.click("Version 11: 11 stops, 167 min of driving")
  expect figures(tab)[0] == "167 min" and route(tab)[1] == "Harbor Fish Fry"
  minutes = [0, 18, 35, 42, 55, 70, 90, 114, 138, 146, 155, 167, 151, 144, 140]
  expect tab.texts(css(".versions b")) == minutes.map(driving => "{driving} min")
  expect tab.count(css(".versions .best")) == 1
    and tab.count(css(".versions li:last-child .best")) == 1
  tab.click("Next kept move")
  expect figures(tab)[0] == "151 min"
}

test "of two versions that are as good, the later has the star and is the result" {
  var day = noon_day()
  for edit restaurant in day.restaurants {
    restaurant.hours = [Period { from: at("08:00"), until: at("16:00") }]
  }

  tab = open_day(day)
  starred = css(".versions button:has(.best) > *")
  tab.click("Skip to result")
  expect route(tab) == ["Cafe", "Grill", "Bakery"]
  expect tab.texts(starred) == ["v3 · 3 stops", "28 min"]
  tab.click("Version 2: 2 stops, 24 min of driving")
  move_row(tab, "Cafe", ["left"])
  expect route(tab) == ["Cafe", "Grill", "Bakery"]
  expect tab.texts(starred) == ["v4 · 3 stops", "28 min"]
  tab.click("Skip to result")
  expect headline(tab) == "Result Version 4 makes 3 stops in 28 min of driving"
  expect detail(tab).ends_with("Every restaurant is on the route.")
}

test "the next kept move passes over trials that fail" {
  tab = open_tab("/")
  for _ in 0..4 { tab.click("Next kept move") }
  expect tab.texts(css(".tally > *")) == ["Trial 5", "4 kept", "1 rejected"]
}

test "a version keeps its own number, and after the last one comes the result" {
  tab = open_tab("/")
  tab.click("Skip to result")
  tab.click("Version 13: 11 stops, 144 min of driving")
  expect detail(tab).ends_with("It's version 13.")
  for _ in 0..2 { tab.click("Next kept move") }
  expect headline(tab).starts_with("Result")
}

test "printing stops the search on the version that's printed" {
  tab = open_tab("/")
  tab.click("Play")
  tab.click("Print version 1")
  wait(10s)
  expect tab.texts(css(".tally b")) == ["Trial 1"]
}
