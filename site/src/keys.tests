import test_tabs { css, open_tab }
import ./page_helpers { headline, step, unplaced }

with test_tabs

test "the keys step through the search, and undo a change" {
  tab = open_tab("/")
  for key in ["right", "right", "right", "shift+right", "left"] { tab.press(key) }
  expect tab.texts(css(".tally b")) == ["Trial 4"]
  tab.press("r")
  expect headline(tab).starts_with("Result")
  tab.click("Remove Early Bird Bakery")
  expect unplaced(tab).is_empty()
  tab.press("ctrl+z")
  expect unplaced(tab) == ["Early Bird Bakery"]
  tab.press("ctrl+shift+z")
  expect unplaced(tab).is_empty()
  tab.press("p")
  expect tab.is_visible("Pause")
  tab.press("?")
  expect tab.is_visible("Play or pause")
}

test "keys that are meant for a form or the slider don't also step" {
  set_time_limit(120s)
  tab = open_tab("/")
  step(tab, 4)
  tab.press_in("Trial", "left")
  tab.click("Edit Noodle Bar")
  tab.press_in("Name", "r")
  tab.press_in("Save", "right")
  tab.click("Cancel")
  tab.click("Reverse a stretch")
  tab.press_in("To", "right")
  tab.press_in("To", "r")
  expect tab.texts(css(".tally b")) == ["Trial 3"]
}
