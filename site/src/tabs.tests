// One round in several tabs.
import json
import test_tabs { css, open_tab, wait }
import ./app
import ./helpers { rectangle, with_her_own_version }
import ./page_helpers { headline, open_day, open_kept, reverse_stretch, route, step, unplaced }
import ./saved { Saved }

with test_tabs

test "a tab that's playing follows another's change, and doesn't write over it" {
  (first, second) = (open_tab("/"), open_tab("/"))
  first.click("Remove Luigi's")
  first.click("Play")
  second.click("Remove Golden Wok")
  wait(5s)
  for tab in [first, second] { expect route(tab).is_empty() and unplaced(tab).size == 10 }
  first.click("Undo")
  for tab in [first, second] { expect route(tab).size == 1 and unplaced(tab).size == 10 }
}

test "looking at a trial in another tab doesn't take away Undo" {
  (first, second) = (open_day(rectangle()), open_tab("/"))
  first.click("Remove Grill")
  step(second, 1)
  first.click("Undo")
  expect unplaced(second) == ["Bakery", "Grill", "Cafe"]
}

test "a tab that slept through a change catches up when it's shown" {
  tab = open_tab("/")
  tab.hide()
  tab.store(:unsent, "round", `{"day":{}}`, is_heard: false)
  tab.show()
  expect headline(tab) == "Start No restaurants yet"
}

test "a tab that's playing doesn't write over a change that it hasn't heard of" {
  tab = open_tab("/")
  tab.click("Play")
  tab.hide()
  tab.store(:unsent, "round", json.encode(Saved { day: rectangle() }), is_heard: false)
  wait(5s)
  tab.reload()
  expect unplaced(tab) == ["Bakery", "Grill", "Cafe"]
}

test "Undo outlasts whatever she does in another tab, and Redo gives that back" {
  (first, second) = (open_kept(json.encode(with_her_own_version())), open_tab("/"))
  first.click("Edit Cafe")
  first.type("Name", "Diner")
  first.click("Save")
  for key in ["left", "right", "shift+right", "r", "p", "p"] {
    second.press(key)
    expect headline(first) == headline(second) and first.is_enabled("Undo")
  }

  second.click("Version 2: 2 stops, 24 min of driving")
  expect first.is_enabled("Undo")
  match each("trial", "day", "round") {
    "trial" => reverse_stretch(second, "1. Grill", "2. Bakery")
    "day" => second.click("Remove Grill")
    else => second.click("Load the sample")
  }

  made = second.texts(css("main"))
  first.click("Undo")
  expect second.texts(css("main")) != made
  first.click("Redo")
  for tab in [first, second] { expect tab.texts(css("main")) == made }
}

test "a tab that she has left alone never writes over a round, whatever it was doing" {
  tab = open_day(rectangle())
  tab.type("Speed", each("Slow", "Fast"))
  tab.click(each("Play", "Skip to result", "Remove Grill", "Edit Grill"))
  tab.hide()
  newer = json.encode(with_her_own_version())
  tab.store(:unsent, "round", newer, is_heard: false)
  wait(1m)
  expect tab.stored(:unsent, "round") == newer
  tab.show()
  expect tab.is_visible("Print version 4")
}
