// Trades, as she meets them on the page.
import test_tabs { BrowserTab, css, wait }
import ./app
import ./helpers { long_day, morning_day, narrow_day, with_due }
import ./page_helpers { detail, headline, move_row, open_day, route, step, unplaced }

with test_tabs

fn tally(tab: BrowserTab) -> List<Text> { tab.texts(css(".tally > *")) }

test "a trade moves one visit to let another in, and is drawn like any other trial" {
  tab = open_day(morning_day())
  step(tab, 5)
  expect tab.texts(css(".versions b")) == ["0 min", "12 min", "24 min"]
  step(tab, 1)
  expect headline(tab) == "Kept Trade: Move Grill to bring in Cafe"
  expect detail(tab)
    == "This adds 28 min of driving, and every visit starts within its hours. It's version 3."
  expect tab.texts(css(".on-route .lane")) == ["1 Cafe 08:16", "2 Bakery 09:34", "3 Grill 10:42"]
  expect tab.count(css(".map .leg.added")) == 2 and tab.count(css(".map .leg.dropped")) == 1
  for _ in 0..4 {
    step(tab, 1)
    expect headline(tab).starts_with("Rejected") and detail(tab).starts_with("This would save")
  }

  step(tab, 1)
  expect headline(tab) == "Result Version 3 makes 3 stops in 52 min of driving"
  expect tally(tab) == ["10 trials", "3 kept", "7 rejected"]
}

test "a trade leaves one visit out for two, and Play doesn't pass over it" {
  tab = open_day(long_day())
  step(tab, 1)
  expect route(tab) == ["Canteen"]
  step(tab, 3)
  tab.click("Play")
  expect tally(tab) == ["Trial 8", "2 kept", "6 rejected"]
  expect headline(tab) == "Kept Trade: Leave out Canteen to bring in Bakery and Grill"
  expect detail(tab).starts_with("Play passed over 3 more rejected insertions. This adds 20 min")
  expect route(tab) == ["Bakery", "Grill"]
  wait(1m)
  expect headline(tab) == "Result Version 3 makes 3 stops in 28 min of driving"
  expect route(tab) == ["Bakery", "Grill", "Cafe"] and tally(tab)[0] == "15 trials"
  expect tab.attribute("Version 2: 2 stops, 24 min of driving", "data-tip")
    == "From version 1: Trade: Leave out Canteen to bring in Bakery and Grill"
}

test "a due stop isn't traded for others that aren't due" {
  tab = open_day(with_due(long_day(), ["Canteen"]))
  tab.click("Skip to result")
  expect headline(tab) == "Result Version 1 makes 1 stop in 4 min of driving"
  expect route(tab) == ["Canteen"] and tally(tab) == ["7 trials", "1 kept", "6 rejected"]
}

test "the due restaurants trade among themselves before another is tried" {
  tab = open_day(with_due(long_day(), ["Canteen", "Grill", "Cafe"]))
  for trial in 1..=10 {
    step(tab, 1)
    expect route(tab).has("Bakery") == (trial == 10)
    if trial != 6 { continue }
    expect headline(tab) == "Kept Trade: Leave out Canteen to bring in Grill and Cafe"
    expect route(tab) == ["Grill", "Cafe"]
    expect detail(tab).ends_with("It makes more due stops than version 1. It's version 2.")
  }

  tab.click("Skip to result")
  expect route(tab) == ["Bakery", "Grill", "Cafe"]
  expect detail(tab).ends_with("Canteen is due and left out.")
}

test "going on from her own version, the search trades her stop for a due one" {
  tab = open_day(with_due(narrow_day(), ["Cafe"]))
  move_row(tab, "Bakery", ["left"])
  tab.click("Skip to result")
  expect route(tab) == ["Cafe"] and unplaced(tab) == ["Bakery", "Grill"]
  tab.click("Version 2: 1 stop, 1 due stop, 32 min of driving")
  expect headline(tab) == "Kept Trade: Leave out Bakery to bring in Cafe"
  expect tab.count(css(".versions li")) == 3
}
