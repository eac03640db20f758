import json
import test_tabs { BrowserTab }
import ./helpers { noon_day, rectangle }
import ./page_helpers { entry, kept_day, notices, open_day, unplaced }
import ./saved { Saved }

with test_tabs

// In a short window the page would scroll as it shrinks, and a second click would miss the table.
fn open_tall() -> BrowserTab {
  tab = open_day(rectangle())
  tab.resize(1280, 1600)
  tab
}

test "a double click on Remove doesn't remove the next restaurant too" {
  tab = open_tall()
  tab.double_click("Remove Bakery")
  expect unplaced(tab) == ["Grill", "Cafe"]
}

test "two presses on any row's Remove take only that restaurant, and one Undo brings it back" {
  tab = open_tall()
  if each(false, true) { tab.click("Restaurant") }  // This sorts the rows by name.
  everyone = unplaced(tab)
  name = everyone[each(0..3)]
  if each(false, true) {
    tab.double_click("Remove {name}")
  } else {
    tab.press_in("Remove {name}", "enter")
    tab.press("enter")
  }

  expect unplaced(tab) == everyone.filter(other => other != name)
  tab.press("ctrl+z")
  expect unplaced(tab) == everyone
}

test "Remove refuses if another tab has changed that restaurant, even unheard" {
  tab = open_day(noon_day())
  var day = noon_day()
  day.restaurants[1].visit_minutes = 45
  tab.store(:unsent, "round", json.encode(Saved { day }), is_heard: false)
  tab.click("Remove Grill")
  expect notices(tab) == ["Grill has been changed in another tab. Look at it again."]
  expect entry(tab, "Grill") == "Grill 12:00–15:00 45 5 6" and kept_day(tab) == day
}
