// Restaurants that are due today, as she meets them on the page.
import test_tabs { css, open_tab }
import ./app
import ./day { Day }
import ./helpers { at, long_day, narrow_day, small_day, with_due }
import ./page_helpers {
  choose_file, unplaced, detail, entry, headline, make_her_version, move_row, route, notices,
  open_day, shows_her_version, step, toggle_due,
}

with test_tabs

test "the box is unticked at first, and keeps what she chose" {
  tab = open_tab("/")
  tab.click("Add restaurant")
  expect not tab.is_checked("Due today")
  tab.type("Name", "Pho 88")
  for target in ["Due today", "Save"] { tab.click(target) }
  tab.reload()
  tab.click("Edit Pho 88")
  expect tab.is_checked("Due today")
  for target in ["Due today", "Save"] { tab.click(target) }
  expect tab.count(css(".due-tag")) == 0
}

test "ticking or clearing the box starts the search again, and Undo takes that back" {
  tab = open_day(with_due(small_day(), each([], ["Bakery"])))
  make_her_version(tab)
  before = entry(tab, "Bakery")
  toggle_due(tab, "Bakery")
  expect entry(tab, "Bakery") != before and tab.count(css(".versions li")) == 1
  expect notices(tab)[0].starts_with("Your own version was dropped")
  tab.click("Undo")
  expect entry(tab, "Bakery") == before and shows_her_version(tab)
}

test "due restaurants are marked by a shape on the map, and by a word in each list" {
  tab = open_day(with_due(narrow_day(), ["Bakery", "Cafe"]))
  step(tab, 1)
  expect tab.count(css(".map .marker rect")) == 2 and tab.is_visible(css(".legend .due"))
  expect tab.count(css(".map .marker.unplaced rect")) == 1
  expect tab.is_visible("Cafe, 2 east and 10 north, due today")
  expect tab.is_visible("Grill, 5 east and 6 north")
  expect tab.texts(css(".named")) == ["Bakery Due", "Grill", "Cafe Due"]
  expect tab.texts(css(".restaurants tbody tr > :first-child"))
    == ["Bakery Due", "Grill", "Cafe Due"]
  tab.set_printing(true)
  expect tab.texts(css(".day-sheet tbody tr > :first-child")) == ["1. Bakery Due"]
  expect tab.texts(css(".day-sheet li:has(.due-tag) b")) == ["Cafe"]
  expect tab.count(css(".day-sheet .marker rect")) == 2
}

test "her own trial is kept for a due stop though it adds driving, and is marked as the best" {
  tab = open_day(with_due(narrow_day(), ["Cafe"]))
  move_row(tab, "Bakery", ["left"])
  expect detail(tab)
    == "This adds 12 min of driving, and every visit starts within its hours. It's version 1."
  move_row(tab, "Bakery", ["right"])
  move_row(tab, "Cafe", ["left"])
  expect headline(tab) == "Kept Your trial: Drive to Cafe and back" and route(tab) == ["Cafe"]
  expect detail(tab)
    == "This adds 20 min of driving, and every visit starts within its hours. "
      + "It makes more due stops than version 1. It's version 2."
  expect tab.texts(css(".versions button:has(.best) > *"))
    == ["v2 · 1 stop", "1 due stop", "32 min"]
}

test "each version in the list says how many due stops it has, if any restaurant is due" {
  tab = open_day(with_due(long_day(), ["Canteen", "Grill", "Cafe"]))
  tab.click("Skip to result")
  expect tab.texts(css(".versions small")) == [
    "v0 · 0 stops", "0 due stops", "v1 · 1 stop", "1 due stop", "v2 · 2 stops", "2 due stops",
    "v3 · 3 stops", "2 due stops",
  ]
  expect tab.is_visible("Version 3: 3 stops, 2 due stops, 28 min of driving")
  for name in ["Canteen", "Grill", "Cafe"] { toggle_due(tab, name) }
  expect tab.texts(css(".versions small"))
    == ["v0 · 0 stops", "v1 · 1 stop", "v2 · 2 stops", "v3 · 3 stops"]
  expect tab.is_visible("Version 3: 3 stops, 28 min of driving")
}

test "her own trial is rejected for the loss of a due stop, though it saves driving" {
  tab = open_day(with_due(narrow_day(), ["Cafe"]))
  tab.click("Skip to result")
  expect headline(tab) == "Result Version 1 makes 1 stop in 32 min of driving"
    and route(tab) == ["Cafe"]
  move_row(tab, "Cafe", ["right"])
  move_row(tab, "Bakery", ["left"])
  expect headline(tab) == "Rejected Your trial: Drive to Bakery and back"
  expect detail(tab)
    == "This would save 20 min of driving, but it makes fewer due stops than version 1."
}

test "the result and the printout name the due restaurant that's left out" {
  tab = open_day(with_due(narrow_day(), ["Grill", "Cafe"]))
  tab.click("Skip to result")
  expect headline(tab) == "Result Version 1 makes 1 stop in 20 min of driving"
    and route(tab) == ["Grill"]
  expect detail(tab).ends_with("2 restaurants don't fit anywhere on it. Cafe is due and left out.")
  tab.set_printing(true)
  expect tab.texts(css(".day-sheet h1 + p")) == ["1 due restaurant is left out."]
  expect tab.texts(css(".day-sheet tbody tr > :first-child")) == ["1. Grill Due"]
  expect tab.texts(css(".day-sheet li > *")) == ["Cafe", "Due", "Bakery"]
}

test "the result names every due restaurant when no visit fits at all" {
  (due, sentence) = each(
    (0, ""),
    (2, " Bakery and Grill are due and left out."),
    (3, " Bakery, Grill and Cafe are due and left out."),
  )
  tab = open_day(Day {
    ..with_due(narrow_day(), ["Bakery", "Grill", "Cafe"][..due]),
    back_by: at("08:30"),
  })

  tab.click("Skip to result")
  expect detail(tab) == "Check each kitchen's hours, and your own under Your day.{sentence}"
}

test "the printout counts the due restaurants that the printed version leaves out" {
  tab = open_day(with_due(small_day(), ["Grill", "Cafe"]))
  for told in ["2 due restaurants are", "1 due restaurant is", "No due restaurant is"] {
    tab.set_printing(true)
    expect tab.texts(css(".day-sheet h1 + p")) == ["{told} left out."]
    tab.set_printing(false)
    step(tab, 1)
  }
}

test "the sample makes room for the Early Bird Bakery once it's due" {
  set_time_limit(120s)
  tab = open_tab("/")
  tab.click("Skip to result")
  toggle_due(tab, "Early Bird Bakery")
  expect headline(tab) == "Result Version 12 makes 11 stops in 185 min of driving"
  expect tab.texts(css(".on-route .lane", showing: "Early Bird Bakery"))[0].ends_with("Due 09:51")
  expect unplaced(tab) == ["Curry Leaf"]
  shown = tab.texts(css("main"))
  tab.reload()
  expect tab.texts(css("main")) == shown
  tab.click("Download")
  other = open_tab("/", browser: "phone")
  choose_file(other, "monday.json", tab.downloads()[0].body)
  expect other.texts(css("main")) == shown
  other.type("Trial", "1")
  expect headline(other) == "Kept Drive to Early Bird Bakery and back"
  tab.click("Undo")
  expect headline(tab) == "Result Version 14 makes 11 stops in 140 min of driving"
  expect tab.texts(css(".tally b")) == ["51 trials"] and tab.count(css(".due-tag")) == 0
}
