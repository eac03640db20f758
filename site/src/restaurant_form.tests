import test_tabs { css, open_tab }
import ./page_helpers { entry, figures, headline, problem, reverse_stretch, route, step, unplaced }

with test_tabs

test "she adds a restaurant that can receive her twice in the day" {
  tab = open_tab("/")
  step(tab, 3)
  tab.click("Add restaurant")
  for (field, text) in [
    ("Name", " Pho 88 "), ("Visit (minutes)", "45"), ("Blocks east", "1"), ("Blocks north", "2"),
  ] {
    tab.type(field, text)
  }

  tab.click("Add a period")
  tab.type("Period 2 from", "07:00")
  tab.type("Period 2 until", "08:30")
  tab.click("Save")
  expect entry(tab, "Pho 88") == "Pho 88 07:00–08:30, 09:00–16:00 45 1 2"
  expect route(tab).is_empty() and unplaced(tab).size == 13
}

test "each mistake in the form is explained, and nothing is added" {
  tab = open_tab("/")
  tab.click("Add restaurant")
  tab.type("Blocks east", "7")
  tab.type("Blocks north", "3")
  tab.type("Period 1 until", "")
  corrections = [
    ("Give the restaurant a name.", "Name", "noodle bar"),
    ("noodle bar is already on this round.", "Name", "Pho 88"),
    ("Noodle Bar is on that corner.", "Blocks east", "8"),
    ("Fill in both ends", "Period 1 until", "08:59"),
    ("A period can't end before it starts.", "Visit (minutes)", ""),
    ("Say how long the visit takes.", "Visit (minutes)", "5"),
  ]
  for (message, field, text) in corrections {
    tab.click("Save")
    expect problem(tab).starts_with(message)
    tab.type(field, text)
  }

  tab.click("Cancel")
  expect unplaced(tab).size == 12
  tab.click("Add restaurant")
  expect tab.value("Name") == ""
}

test "a change to a finished round plans it again" {
  tab = open_tab("/")
  tab.click("Skip to result")
  tab.click("Edit Early Bird Bakery")
  tab.type("Period 1 until", "16:00")
  tab.click("Save")
  expect headline(tab).starts_with("Result") and figures(tab)[2] == "12 of 12"
}

test "saving a restaurant as it was keeps the versions" {
  tab = open_tab("/")
  step(tab, 3)
  tab.click("Edit Noodle Bar")
  tab.click("Save")
  expect tab.count(css(".versions li")) == 4
}

test "correcting a name keeps the versions, her own included" {
  tab = open_tab("/")
  tab.click("Skip to result")
  tab.click("Version 11: 11 stops, 167 min of driving")
  reverse_stretch(tab, "10. Golden Wok", "11. Noodle Bar")
  tab.click("Edit Luigi's")
  tab.type("Name", "Luigi's Pizza")
  tab.click("Save")
  expect tab.count(css(".versions li")) == 16 and tab.is_visible("Print version 15")
  expect route(tab).has("Luigi's Pizza")
  tab.click("Undo")
  expect route(tab).has("Luigi's") and tab.is_visible("Print version 15")
}

test "she removes a period, and then restaurants" {
  tab = open_tab("/")
  tab.click("Skip to result")
  tab.click("Edit Noodle Bar")
  tab.click("Remove period 1")
  expect tab.is_disabled("Remove period 1")
  tab.click("Save")
  expect entry(tab, "Noodle Bar") == "Noodle Bar 14:30–16:30 30 7 3"
  tab.click("Edit Noodle Bar")
  tab.click("Remove")
  tab.click("Remove Dawn Donuts")
  expect tab.is_visible("Dawn Donuts has been removed. Undo brings it back.")
  names = route(tab) + unplaced(tab)
  expect names.size == 10 and not names.has("Noodle Bar") and not names.has("Dawn Donuts")
}

test "a number that's out of range isn't saved" {
  tab = open_tab("/")
  for (field, text) in [("Blocks east", "25"), ("Blocks north", "-1"), ("Visit (minutes)", "0")] {
    tab.click("Edit Noodle Bar")
    tab.type(field, text)
    tab.click("Save")
    tab.click("Cancel")
    expect entry(tab, "Noodle Bar").ends_with("30 7 3")
  }
}
