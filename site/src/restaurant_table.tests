import test_tabs { BrowserTab }
import ./helpers { rectangle }
import ./page_helpers { open_day, unplaced }

with test_tabs

// In a short window the page would scroll as it shrinks, and a second click would miss the table.
fn open_tall() -> BrowserTab {
  tab = open_day(rectangle())
  tab.resize(1280, 1600)
  tab
}

test "a double click on Remove doesn't remove the next restaurant too" {
  tab = open_tall()
  tab.double_click("Remove Bakery")
  expect unplaced(tab) == ["Grill", "Cafe"]
}
