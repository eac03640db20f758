import test_tabs { css, open_tab }

with test_tabs

test "the map numbers the stops as they go in" {
  tab = open_tab("/")
  expect tab.count(css(".map .marker.unplaced")) == 12 and tab.is_disabled("Previous trial")
  tab.click("Next trial")
  expect tab.texts(css(".map .marker text")) == ["1"]
  expect tab.count(css(".map .leg.added")) == 2
  tab.click("Next trial")
  tab.click("Next trial")
  expect tab.count(css(".map .leg.driven")) == 4
  expect tab.count(css(".map .leg.added")) == 2 and tab.count(css(".map .leg.dropped")) == 1
  tab.click("Previous trial")
  expect tab.count(css(".map .marker.unplaced")) == 10
  tab.click("Skip to result")
  expect tab.count(css(".map .marker.unplaced")) == 1 and tab.is_disabled("Next trial")
}

test "it fits a phone" {
  tab = open_tab("/")
  tab.resize(360, 760)
  tab.click("Skip to result")
  expect not tab.overflows_horizontally(css("html"))
    and not tab.overflows_horizontally(css(".player"))
  tab.click("Edit Noodle Bar")
  expect not tab.overflows_horizontally(css("dialog"))
}
