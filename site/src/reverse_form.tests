import test_tabs { css, open_tab }
import ./page_helpers { detail, headline, reverse_stretch, step }

with test_tabs

test "her own reversal isn't kept if it only ties" {
  tab = open_tab("/")
  expect tab.is_disabled("Reverse a stretch")
  step(tab, 2)
  reverse_stretch(tab, "2. Noodle Bar", "1. Golden Wok")
  expect headline(tab) == "Rejected Your trial: Reverse the stretch from Golden Wok to Noodle Bar"
  expect detail(tab).starts_with("This would take just as much driving.")
  expect tab.count(css(".versions li")) == 3
}

test "a reversal of an earlier version makes a new one, and loses none" {
  tab = open_tab("/")
  tab.click("Skip to result")
  tab.click("Version 11: 11 stops, 167 min of driving")
  reverse_stretch(tab, "10. Golden Wok", "11. Noodle Bar")
  expect detail(tab).starts_with("This saves 7 min") and detail(tab).ends_with("It's version 15.")
  expect tab.texts(css(".versions b"))[11..]
    == ["167 min", "151 min", "144 min", "140 min", "160 min"]
  expect tab.texts(css(".versions b:has(.best)")) == ["140 min"]
  tab.click("Next kept move")
  expect detail(tab).starts_with("This saves 16 min")
}
