import test_tabs { BrowserTab }
import ./helpers { rectangle }
import ./page_helpers { open_day, unplaced }

with test_tabs

// In a short window the page would scroll as it shrinks, and a second click would miss the table.
fn open_tall() -> BrowserTab {
  tab = open_day(rectangle())
  tab.resize(1280, 1600)
  tab
}

test "a double click on Remove doesn't remove the next restaurant too" {
  tab = open_tall()
  tab.double_click("Remove Bakery")
  expect unplaced(tab) == ["Grill", "Cafe"]
}

test "two presses on any row's Remove take only that restaurant, and one Undo brings it back" {
  tab = open_tall()
  if each(false, true) { tab.click("Restaurant") }  // This sorts the rows by name.
  everyone = unplaced(tab)
  name = everyone[each(0..3)]
  if each(false, true) {
    tab.double_click("Remove {name}")
  } else {
    tab.press_in("Remove {name}", "enter")
    tab.press("enter")
  }

  expect unplaced(tab) == everyone.filter(other => other != name)
  tab.press("ctrl+z")
  expect unplaced(tab) == everyone
}
