import test_tabs { css, open_tab }
import ./page_helpers { detail, figures, headline, problem, step, unplaced }

with test_tabs

test "her start, her speed and her office all change the times" {
  tab = open_tab("/")
  tab.click("Your day")
  tab.type("Leave the office at", "09:30")
  tab.type("Office, blocks east", "7")
  tab.type("Office, blocks north", "1")
  tab.type("Minutes to drive a block", "5")
  tab.click("Save")
  step(tab, 1)
  expect figures(tab) == ["20 min", "0 min", "1 of 12", "09:30", "10:20"]
}

test "a day that's too short for any visit leaves everything unplaced" {
  tab = open_tab("/")
  tab.click("Your day")
  tab.type("Be back by", "07:00")
  tab.click("Save")
  expect problem(tab) == "Your day has to end after it starts."
  tab.type("Be back by", "08:30")
  tab.click("Save")
  step(tab, 1)
  expect detail(tab).ends_with("but you'd be back at 09:39, 69 min after your day ends.")
  expect tab.texts(css(".lane.late")) == ["Back at the office 09:39 69 min late"]
  tab.click("Skip to result")
  expect unplaced(tab).size == 12 and headline(tab) == "Result No visit fits in your day"
}

test "a blank field, or an office on a restaurant's corner, is explained and changes nothing" {
  tab = open_tab("/")
  tab.click("Your day")
  tab.type("Office, blocks north", "3")
  for (field, text, message) in [
    ("Leave the office at", "", "Say when you leave."),
    ("Be back by", "", "Say when you have to be back."),
    ("Be back by", "08:00", "Your day has to end after it starts."),
    ("Minutes to drive a block", "", "Say how long it takes to drive a block."),
    ("Office, blocks east", "", "Say where the office is."),
    ("Office, blocks north", "", "Say where the office is."),
    ("Office, blocks east", "7", "A restaurant is on that corner. Use the next one."),
  ] {
    was = tab.value(field)
    tab.type(field, text)
    tab.click("Save")
    expect problem(tab) == message
    tab.type(field, was)
  }

  tab.click("Cancel")
  expect tab.is_disabled("Undo")
}
