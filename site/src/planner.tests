import test_tabs { css, open_tab }
import ./page_helpers { reverse_stretch, unplaced }

with test_tabs

test "a reload, or undoing a change, brings back her versions and her place" {
  tab = open_tab("/")
  tab.click("Skip to result")
  tab.click("Version 11: 11 stops, 167 min of driving")
  reverse_stretch(tab, "10. Golden Wok", "11. Noodle Bar")
  tab.click("Version 12: 11 stops, 151 min of driving")
  before = tab.texts(css("main"))
  tab.reload()
  expect tab.texts(css("main")) == before and tab.is_disabled("Undo")
  tab.click("Remove Golden Wok")
  expect tab.count(css(".versions li")) == 1
  tab.click("Undo")
  expect tab.texts(css("main")) == before
  tab.click("Redo")
  tab.reload()
  expect unplaced(tab).size == 11
}
