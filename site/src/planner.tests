import json
import test_tabs { BrowserTab, css, open_blank_tab, open_tab, role, wait }
import ./day { Day }
import ./helpers { kitchen, long_day, noon_day, rectangle, small_day, with_her_own_version }
import ./page_helpers {
  change_field, entry, field_edits, fill_in, headline, kept_day, leave_later, make_her_version,
  notices, open_day, open_kept, problem, reverse_stretch, route, save_edit, shows_her_version, step,
  unplaced,
}
import ./sample { sample_day }
import ./search { Search }

with test_tabs

test "a reload, or undoing a change, brings back her versions and her place" {
  tab = open_tab("/")
  tab.click("Skip to result")
  tab.click("Version 11: 11 stops, 167 min of driving")
  reverse_stretch(tab, "10. Golden Wok", "11. Noodle Bar")
  tab.click("Version 12: 11 stops, 151 min of driving")
  before = tab.texts(css("main"))
  tab.reload()
  expect tab.texts(css("main")) == before and tab.is_disabled("Undo")
  tab.click("Remove Golden Wok")
  expect tab.count(css(".versions li")) == 1
  tab.click("Undo")
  expect tab.texts(css("main")) == before
  tab.click("Redo")
  tab.reload()
  expect unplaced(tab).size == 11
}

test "a tab that's playing follows another's change, and doesn't write over it" {
  (first, second) = (open_tab("/"), open_tab("/"))
  first.click("Remove Luigi's")
  first.click("Play")
  second.click("Remove Golden Wok")
  wait(5s)
  for tab in [first, second] { expect route(tab).is_empty() and unplaced(tab).size == 10 }
  first.click("Undo")
  for tab in [first, second] { expect route(tab).size == 1 and unplaced(tab).size == 10 }
}

test "looking at a trial in another tab doesn't take away Undo" {
  (first, second) = (open_day(rectangle()), open_tab("/"))
  first.click("Remove Grill")
  step(second, 1)
  first.click("Undo")
  expect unplaced(second) == ["Bakery", "Grill", "Cafe"]
}

test "an open form still changes the right restaurant after another tab removes one" {
  (first, second) = (open_tab("/"), open_tab("/"))
  first.click("Edit Noodle Bar")
  first.type("Name", "Ramen Bar")
  second.click("Remove Early Bird Bakery")
  first.click("Save")
  expect unplaced(second)[..2] == ["Ramen Bar", "Rosa's Tacos"]
}

test "a form that was left open doesn't put back hours that another tab has changed" {
  (first, second) = (open_tab("/"), open_tab("/"))
  first.click("Edit Luigi's")
  second.click("Edit Luigi's")
  second.type("Period 1 until", "13:00")
  second.click("Save")
  first.type("Visit (minutes)", "20")
  first.click("Save")
  expect entry(second, "Luigi's").contains("12:00–13:00")
}

test "a tab that slept through a change catches up when it's shown" {
  tab = open_tab("/")
  tab.hide()
  tab.store(:unsent, "round", `{"day":{}}`, is_heard: false)
  tab.show()
  expect headline(tab) == "Start No restaurants yet"
}

test "a tab that's playing doesn't write over a change that it hasn't heard of" {
  tab = open_tab("/")
  tab.click("Play")
  tab.hide()
  tab.store(:unsent, "round", json.encode(Saved { day: rectangle() }), is_heard: false)
  wait(5s)
  tab.reload()
  expect unplaced(tab) == ["Bakery", "Grill", "Cafe"]
}

test "the page works with storage that's damaged and full" {
  tab = open_kept(`{"day":{"leaves_at":900,"back_by":10}}`)
  tab.set_storage_full(true)
  tab.click("Remove Golden Wok")
  tab.click("Next trial")
  expect route(tab).size == 1 and unplaced(tab).size == 10
}

test "a change that couldn't be saved isn't taken back by playing or by leaving the tab" {
  tab = open_day(rectangle())
  tab.set_storage_full(true)
  tab.click("Remove Grill")
  tab.click("Play")
  wait(5s)
  tab.hide()
  tab.show()
  expect route(tab) == ["Cafe", "Bakery"] and unplaced(tab).is_empty()
  expect tab.has_text(role(:alert), "couldn't be saved") and tab.is_enabled("Undo")
}

const unreadable = "The round that this browser had kept couldn't be read, so this is the sample."

test "she's told when the round that was kept can't be read" {
  tab = open_kept(`{"day":{"leaves_at":900,"back_by":10}}`)
  expect tab.texts(role(:alert)) == [unreadable]
}

test "a kept round in which two restaurants share a name isn't used" {
  tab = open_day(Day { restaurants: [kitchen("Cafe", 1, 1), kitchen("Cafe", 2, 2)] })
  expect not unplaced(tab).has("Cafe")
}

test "a kept round is either used as it is, or set aside whole with a notice" {
  whole = json.encode(Saved { day: rectangle() })
  text = each(
    whole,
    whole[..100],
    whole.replace("Grill", "Cafe"),
    whole.replace(`"east":5,"north":6`, `"east":5,"north":2`),
    whole.replace(`"east":5,"north":6`, `"east":2,"north":2`),
    whole.replace("1439", "1440"),
  )
  tab = open_tab("/")
  tab.store(:unsent, "round", text)
  if each(false, true) { tab.reload() }
  expect tab.is_visible(unreadable) == (text != whole)
  expect unplaced(tab).size == if text == whole { 3 } else { 12 }
  step(tab, 1)
  expect text == whole or tab.stored(:unsent, "round.unread") == text
}

// No test can kill the browser, so this looks in the one area that's sure to outlast that.
test "the round is kept where a crash can't take it" {
  tab = open_tab("/")
  tab.click("New round")
  kept = json.decode<Saved>(tab.stored(:unsent, "round") else "nothing")
  expect kept.day.restaurants.is_empty()
}

test "a round that an earlier release kept is taken over, and doesn't come back once changed" {
  tab = open_blank_tab()
  tab.store(:local, "round", json.encode(with_her_own_version()))
  tab.visit("/")
  expect tab.is_visible("Print version 4")
  tab.click("Remove Grill")
  tab.reload()
  expect unplaced(tab) == ["Bakery", "Cafe"]
}

test "she's told when an earlier release's round can't be read, until she has saved another" {
  tab = open_blank_tab()
  tab.store(:local, "round", "[]")
  tab.visit("/")
  expect tab.is_visible(unreadable)
  step(tab, 1)
  expect not tab.is_visible(unreadable) and tab.stored(:local, "round") == "[]"
}

test "a damaged round gives her the sample, and not an earlier release's round" {
  tab = open_blank_tab()
  tab.store(:local, "round", json.encode(Saved { day: noon_day() }))
  tab.visit("/")
  expect unplaced(tab) == ["Bakery", "Grill", "Cafe"] and not tab.is_visible(unreadable)
  tab.store(:unsent, "round", json.encode(Saved { day: rectangle() })[..100], is_heard: false)
  for _ in 0..2 {
    tab.reload()
    expect tab.is_visible(unreadable) and unplaced(tab).size == 12
  }
}

type Kept = nothing | whole | damaged

fn text_of(kept: Kept, day: Day) -> Text? {
  text = json.encode(Saved { day })
  match kept {
    :nothing => none
    :whole => text
    :damaged => text[..100]
  }
}

fn shows(tab: BrowserTab, day: Day) -> Bool {
  unplaced(tab) == day.restaurants.map(restaurant => restaurant.name)
}

test "she gets her latest round, or else the sample, and is told of the sample only while it shows" {
  set_time_limit(120s)
  (early, late) = (Kept.all[each(0..3)], Kept.all[each(0..3)])
  tab = open_blank_tab()
  tab.store(:local, "round", text_of(early, long_day()))
  tab.visit("/")
  tab.store(:unsent, "round", text_of(late, noon_day()))
  (latest, its_day) = if late == :nothing { (early, long_day()) } else { (late, noon_day()) }
  for reloads in [false, true] {
    if reloads { tab.reload() }
    expect shows(tab, if latest == :whole { its_day } else { sample_day })
    expect tab.is_visible(unreadable) == (latest == :damaged)
  }

  // The day stops being the sample, or an old tab damages its own round, and nothing is saved.
  tab.set_storage_full(true)
  if each(false, true) { tab.click("New round") } else { tab.store(:local, "round", "[]") }

  expect shows(tab, sample_day) or not tab.is_visible(unreadable)
}

test "what she has undone stays undone after a reload" {
  tab = open_tab("/")
  tab.click("Remove Golden Wok")
  tab.click("Undo")
  tab.reload()
  expect unplaced(tab).has("Golden Wok")
}

test "an edit keeps her versions unless the search depends on it, and then Undo has them" {
  (form, change) = field_edits[each(0..field_edits.size)]
  tab = open_kept(json.encode(with_her_own_version()))
  versions = tab.texts(css(".versions li"))
  tab.click(form)
  expect tab.count(css("dialog input")) == field_edits.count(other => other.0 == form)
  change_field(tab, change)
  tab.click("Save")
  if change is not :fill("Name", _) and change != :toggle(leave_later) {
    expect tab.count(css(".versions li")) == 1
    tab.click("Undo")
  }

  tab.reload()
  expect tab.texts(css(".versions li")) == versions and tab.is_visible("Print version 4")
}

test "a form that was left open writes over no field that another tab has changed" {
  (form, change) = field_edits[each(0..field_edits.size)]
  (first, second) = (open_day(rectangle()), open_tab("/"))
  for tab in [first, second] { tab.click(form) }
  change_field(second, change)
  second.click("Save")
  changed = second.stored(:unsent, "round")
  first.click("Save")
  expect first.stored(:unsent, "round") == changed
  expect problem(first).ends_with("in another tab. Cancel, and look at it again.")
}

test "she's told of a removal just when it took the restaurant that she saw, and nothing else" {
  set_time_limit(120s)
  before = json.encode(Saved { day: rectangle() })
  (tab, other) = (open_kept(before), open_kept(before, browser: "other"))
  if field_edits.get(each(0..=field_edits.size)) is some((form, change)) {
    save_edit(other, form, change)
  } else {
    other.click(each("Remove Grill", "Remove Bakery", "New round", "Load the sample"))
  }

  (seen, left) = (rectangle().restaurants[1], kept_day(other))
  was_there = left.restaurants.has(seen)
  for (in_form, is_heard) in [(true, true), (true, false), (false, false)] {
    tab.store(:unsent, "round", before)
    wait(1m)  // The last notice goes meanwhile.
    if in_form { tab.click("Edit Grill") }
    for key in ["round", "undo"] {
      tab.store(:unsent, key, other.stored(:unsent, key), is_heard: is_heard)
    }

    tab.click(if in_form { "Remove" } else { "Remove Grill" })
    expect notices(tab).has("Grill has been removed. Undo brings it back.") == was_there
    expect kept_day(tab) == Day { ..left, restaurants: left.restaurants.filter(it => it != seen) }
    if was_there {
      tab.click("Undo")
      expect kept_day(tab) == left
    } else {
      told = if in_form { problem(tab) } else { notices(tab).join("") }
      expect told.starts_with("Grill has been changed in another tab.")
      expect tab.stored(:unsent, "undo") == other.stored(:unsent, "undo")
      if in_form { tab.click("Cancel") }
    }
  }
}

test "Undo outlasts whatever she does in another tab, and Redo gives that back" {
  (first, second) = (open_kept(json.encode(with_her_own_version())), open_tab("/"))
  first.click("Edit Cafe")
  first.type("Name", "Diner")
  first.click("Save")
  for key in ["left", "right", "shift+right", "r", "p", "p"] {
    second.press(key)
    expect headline(first) == headline(second) and first.is_enabled("Undo")
  }

  second.click("Version 2: 2 stops, 24 min of driving")
  expect first.is_enabled("Undo")
  match each("trial", "day", "round") {
    "trial" => reverse_stretch(second, "1. Grill", "2. Bakery")
    "day" => second.click("Remove Grill")
    else => second.click("Load the sample")
  }

  made = second.texts(css("main"))
  first.click("Undo")
  expect second.texts(css("main")) != made
  first.click("Redo")
  for tab in [first, second] { expect tab.texts(css("main")) == made }
}

test "a tab that she has left alone never writes over a round, whatever it was doing" {
  tab = open_day(rectangle())
  tab.type("Speed", each("Slow", "Fast"))
  tab.click(each("Play", "Skip to result", "Remove Grill", "Edit Grill"))
  tab.hide()
  newer = json.encode(with_her_own_version())
  tab.store(:unsent, "round", newer, is_heard: false)
  wait(1m)
  expect tab.stored(:unsent, "round") == newer
  tab.show()
  expect tab.is_visible("Print version 4")
}

const dropped =
  "Your own version was dropped, since the search has started again. Undo brings it back."

test "she's told when an edit drops a version of her own" {
  set_time_limit(120s)
  tab = open_day(small_day())
  fill_in(tab, "Edit Grill", "Visit (minutes)", "11")
  tab.click("Undo")
  make_her_version(tab)
  fill_in(tab, "Edit Grill", "Name", "Steak House")
  expect notices(tab).is_empty()
  fill_in(tab, "Edit Steak House", "Visit (minutes)", "11")
  expect tab.count(css(".versions li")) == 1
  expect notices(tab) == [dropped]
  tab.click("Undo")
  expect shows_her_version(tab)
}

// The rectangle's finished search, with trials of hers that were kept and one that wasn't.
fn with_own_trials(kept: Int, step: Size) -> Saved {
  var tried = Search(rectangle())
  tried.finish()
  _ = tried.try_own(3, :leave_out(0))
  for at in 0..kept { _ = tried.try_own(1, :insert(2, at)) }
  tried.finish()
  Saved(tried, step)
}

// Every way to change the day: each field of the forms, the map's keys and drag, and both Removes.
fn change_by(tab: BrowserTab, way: Int) {
  if field_edits.get(way) is some((form, change)) { return save_edit(tab, form, change) }
  match way - field_edits.size {
    0 => tab.press_in("Grill, 5 east and 6 north", "up")
    1 => tab.press_in("Office, 2 east and 2 north", "up")
    2 => tab.drag("Grill, 5 east and 6 north", css(".map"))
    3 => tab.click("Remove Grill")
    4 => for button in ["Edit Grill", "Remove"] { tab.click(button) }
    else => {
      tab.click("Add restaurant")
      tab.type("Name", "Pho 88")
      tab.click("Save")
    }
  }
}

test "a change to the day brings the notice just when a version of her own is gone" {
  set_time_limit(120s)
  way = each(0..field_edits.size + 6)
  tab = open_tab("/")
  for kept in 0..=2 {
    // She's looking at the search's first version, at the result, or at a trial of her own.
    round = with_own_trials(kept, step: [1, 99, 4][(way + kept) % 3])
    tab.store(:unsent, "round", json.encode(round))
    wait(1m)  // The last notice goes meanwhile.
    change_by(tab, way)
    after = json.decode<Saved>(tab.stored(:unsent, "round") else "nothing")
    expect after.day != round.day
    told = notices(tab).filter(notice => not notice.starts_with("Grill has been removed."))
    expect told == match (kept, after.own == round.own) {
      (0, _) | (_, true) => []
      (1, false) => [dropped]
      else => [
        "Your own versions were dropped, since the search has started again. Undo brings them back.",
      ]
    }
  }
}
