// Undo and Redo as she meets them: across reloads, and in several tabs.
import test_tabs { open_tab }
import ./app
import ./helpers { small_day }
import ./page_helpers { headline, make_her_version, open_day, shows_her_version, unplaced }

with test_tabs

test "Undo and Redo outlast a reload" {
  set_time_limit(120s)
  tab = open_day(small_day())
  make_her_version(tab)
  tab.click("New round")
  tab.reload()
  expect tab.is_enabled("Undo")
  tab.click("Undo")
  expect shows_her_version(tab)
  tab.reload()
  tab.click("Redo")
  expect headline(tab) == "Start No restaurants yet"
}

test "tabs share one Undo, which outlasts closing them" {
  (first, second) = (open_day(small_day()), open_tab("/"))
  first.click("Remove Grill")
  second.click("Remove Cafe")
  expect first.is_enabled("Undo")
  first.click("Undo")
  for tab in [first, second] { expect unplaced(tab) == ["Bakery", "Cafe"] }
  second.click("Undo")
  for tab in [first, second] { expect unplaced(tab) == ["Bakery", "Grill", "Cafe"] }
  for tab in [first, second] { tab.close() }
  third = open_tab("/")
  third.click("Redo")
  expect unplaced(third) == ["Bakery", "Cafe"]
}
