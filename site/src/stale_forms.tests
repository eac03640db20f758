// Save and Remove, when another tab has changed what she was looking at.
import json
import test_tabs { css, open_tab, wait }
import ./app
import ./day { Day }
import ./helpers { noon_day, rectangle }
import ./page_helpers {
  change_field, entry, field_edits, fill_in, kept_day, notices, open_day, open_kept, problem,
  save_edit, unplaced,
}
import ./saved { Saved }

with test_tabs

test "an open form still changes the right restaurant after another tab removes one" {
  (first, second) = (open_tab("/"), open_tab("/"))
  first.click("Edit Noodle Bar")
  first.type("Name", "Ramen Bar")
  second.click("Remove Early Bird Bakery")
  first.click("Save")
  expect unplaced(second)[..2] == ["Ramen Bar", "Rosa's Tacos"]
}

test "a form that was left open doesn't put back hours that another tab has changed" {
  (first, second) = (open_tab("/"), open_tab("/"))
  first.click("Edit Luigi's")
  second.click("Edit Luigi's")
  second.type("Period 1 until", "13:00")
  second.click("Save")
  first.type("Visit (minutes)", "20")
  first.click("Save")
  expect entry(second, "Luigi's").contains("12:00–13:00")
}

test "a form that was left open writes over no field that another tab has changed" {
  (form, change) = field_edits[each(0..field_edits.size)]
  (first, second) = (open_day(rectangle()), open_tab("/"))
  for tab in [first, second] { tab.click(form) }
  change_field(second, change)
  second.click("Save")
  changed = second.stored(:unsent, "round")
  first.click("Save")
  expect first.stored(:unsent, "round") == changed
  expect problem(first).ends_with("in another tab. Cancel, and look at it again.")
}

test "Remove refuses if another tab has changed or removed that restaurant" {
  (first, second) = (open_day(noon_day()), open_tab("/"))
  first.click("Edit Cafe")
  match each("name", "visit", "removal") {
    "name" => fill_in(second, "Edit Cafe", "Name", "Cafe Roma")
    "visit" => fill_in(second, "Edit Cafe", "Visit (minutes)", "45")
    else => second.click("Remove Cafe")
  }

  left = ["round", "undo"].map(key => second.stored(:unsent, key))
  first.click("Remove")
  expect notices(first).is_empty()
  expect problem(first) == "Cafe has been changed in another tab. Cancel, and look at it again."
  expect ["round", "undo"].map(key => first.stored(:unsent, key)) == left
}

test "Remove still works if another tab has only removed a different restaurant" {
  (first, second) = (open_day(noon_day()), open_tab("/"))
  first.click("Edit Cafe")
  second.click("Remove Grill")
  first.click("Remove")
  expect notices(first) == ["Cafe has been removed. Undo brings it back."]
  expect unplaced(second) == ["Bakery"] and first.count(css("dialog")) == 0
}

test "the table's Remove refuses if another tab has changed that restaurant, even unheard" {
  tab = open_day(noon_day())
  var day = noon_day()
  day.restaurants[1].visit_minutes = 45
  tab.store(:unsent, "round", json.encode(Saved { day }), is_heard: false)
  tab.click("Remove Grill")
  expect notices(tab) == ["Grill has been changed in another tab. Look at it again."]
  expect entry(tab, "Grill") == "Grill 12:00–15:00 45 5 6" and kept_day(tab) == day
}

test "she's told of a removal just when it took the restaurant that she saw, and nothing else" {
  set_time_limit(120s)
  before = json.encode(Saved { day: rectangle() })
  (tab, other) = (open_kept(before), open_kept(before, browser: "other"))
  if field_edits.get(each(0..=field_edits.size)) is some((form, change)) {
    save_edit(other, form, change)
  } else {
    other.click(each("Remove Grill", "Remove Bakery", "New round", "Load the sample"))
  }

  (seen, left) = (rectangle().restaurants[1], kept_day(other))
  was_there = left.restaurants.has(seen)
  for (in_form, is_heard) in [(true, true), (true, false), (false, false)] {
    tab.store(:unsent, "round", before)
    wait(1m)  // The last notice goes meanwhile.
    if in_form { tab.click("Edit Grill") }
    for key in ["round", "undo"] {
      tab.store(:unsent, key, other.stored(:unsent, key), is_heard: is_heard)
    }

    tab.click(if in_form { "Remove" } else { "Remove Grill" })
    expect notices(tab).has("Grill has been removed. Undo brings it back.") == was_there
    expect kept_day(tab) == Day { ..left, restaurants: left.restaurants.filter(it => it != seen) }
    if was_there {
      tab.click("Undo")
      expect kept_day(tab) == left
    } else {
      told = if in_form { problem(tab) } else { notices(tab).join("") }
      expect told.starts_with("Grill has been changed in another tab.")
      expect tab.stored(:unsent, "undo") == other.stored(:unsent, "undo")
      if in_form { tab.click("Cancel") }
    }
  }
}
