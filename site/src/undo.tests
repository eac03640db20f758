// Undo and Redo as she meets them: across reloads, and in several tabs.
import json
import random
import test_tabs { BrowserTab, css, open_tab, role, wait }
import ./app
import ./day { Day }
import ./helpers { noon_day, small_day, with_her_own_version }
import ./page_helpers {
  choose_file, entry, fill_in, headline, make_her_version, open_day, open_kept, reverse_stretch,
  route, shows_her_version, step, toggle_leave_later, unplaced,
}
import ./saved { Saved }

with test_tabs

test "Undo and Redo outlast a reload" {
  set_time_limit(120s)
  tab = open_day(small_day())
  make_her_version(tab)
  tab.click("New round")
  tab.reload()
  expect tab.is_enabled("Undo")
  tab.click("Undo")
  expect shows_her_version(tab)
  tab.reload()
  tab.click("Redo")
  expect headline(tab) == "Start No restaurants yet"
}

test "what she has undone stays undone after a reload" {
  tab = open_tab("/")
  tab.click("Remove Golden Wok")
  tab.click("Undo")
  tab.reload()
  expect unplaced(tab).has("Golden Wok")
}

test "tabs share one Undo, which outlasts closing them" {
  (first, second) = (open_day(small_day()), open_tab("/"))
  first.click("Remove Grill")
  second.click("Remove Cafe")
  expect first.is_enabled("Undo")
  first.click("Undo")
  for tab in [first, second] { expect unplaced(tab) == ["Bakery", "Cafe"] }
  second.click("Undo")
  for tab in [first, second] { expect unplaced(tab) == ["Bakery", "Grill", "Cafe"] }
  for tab in [first, second] { tab.close() }
  third = open_tab("/")
  third.click("Redo")
  expect unplaced(third) == ["Bakery", "Cafe"]
}

// The day, the versions, the trials and the step that she's looking at.
fn all_shown(tab: BrowserTab) -> List<Text> { tab.texts(css("main")) }

type Change = rename | lengthen | remove | leave_earlier | toggle_box | new_round | sample | file

// Returns false if the page doesn't offer this change now. `number` is new each time.
fn make(tab: BrowserTab, change: Change, number: Int) -> Bool {
  name = (route(tab) + unplaced(tab)).first()
  match change {
    :rename => fill_in(tab, "Edit {name else return false}", "Name", "Kitchen {number}")
    :lengthen => fill_in(tab, "Edit {name else return false}", "Visit (minutes)", "{41 + number}")
    :remove => tab.click("Remove {name else return false}")
    :leave_earlier => fill_in(tab, "Your day", "Leave the office at", "07:{number.zero_pad(2)}")
    :toggle_box => toggle_leave_later(tab)
    :new_round if name is not none => tab.click("New round")
    :sample if tab.is_enabled("Load the sample") => tab.click("Load the sample")
    :file => choose_file(tab, "{number}.json", json.encode(with_her_own_version()))
    else => return false
  }

  true
}

// Moves through the search or makes a trial of her own, neither of which is a change.
fn explore(tab: BrowserTab, key: Str) {
  tab.press(key)
  if key != "left" and route(tab)[..] is [one, other, ..] {
    reverse_stretch(tab, "1. {one}", "2. {other}")
  }
}

// The model is two piles of what she saw.
test "Undo and Redo bring back just what she had, whatever she does in two tabs" {
  set_time_limit(120s)
  var dice = random.new(u32(each(0..6)))
  tabs = [open_kept(json.encode(with_her_own_version())), open_tab("/")]
  var past = List<List<Text>>(), future = List<List<Text>>()
  for number in 0..40 {
    tab = tabs[dice.below(2)]
    before = all_shown(tab)
    match dice.below(8) {
      0 | 1 => if make(tab, Change.all[dice.below(Change.all.size)], number) {
        past.push(before)
        future.clear()
        wait(15s)  // In a real browser, a notice can cover a button until it goes.
      }
      2 => explore(tab, ["left", "right", "r"][dice.below(3)])
      3 => tab.reload()
      4 | 5 => if past.pop() is some(earlier) {
        tab.click("Undo")
        expect all_shown(tab) == earlier
        future.push(before)
      }
      else => if future.pop() is some(later) {
        tab.click("Redo")
        expect all_shown(tab) == later
        past.push(before)
      }
    }

    expect all_shown(tabs[0]) == all_shown(tabs[1])
    for open in tabs {
      expect open.is_disabled("Undo") == past.is_empty()
      expect open.is_disabled("Redo") == future.is_empty()
    }
  }
}

test "her last forty changes outlast a reload, and a page that stays open has more" {
  set_time_limit(120s)
  tab = open_day(noon_day())
  for minutes in 31..=75 { fill_in(tab, "Edit Grill", "Visit (minutes)", "{minutes}") }
  reloads = each(false, true)
  presses = if reloads { 40 } else { 45 }
  for (button, minutes) in [("Undo", 75 - presses), ("Redo", 75)] {
    if reloads { tab.reload() }
    for _ in 0..presses { tab.click(button) }
    expect entry(tab, "Grill") == "Grill 12:00–15:00 {minutes} 5 6" and tab.is_disabled(button)
  }
}

test "Undo in a tab that has missed a change takes back that change" {
  tab = open_day(small_day())
  tab.click("Remove Grill")
  other = open_kept(json.encode(Saved { day: small_day() }), browser: "other")
  for name in ["Grill", "Cafe"] { other.click("Remove {name}") }
  for key in ["round", "undo"] {
    tab.store(:unsent, key, other.stored(:unsent, key), is_heard: false)
  }

  tab.click("Undo")
  expect unplaced(tab) == ["Bakery", "Cafe"]
  tab.click("Redo")
  expect unplaced(tab) == ["Bakery"]
}

test "if what's kept for Undo is damaged, the round is still opened and saved" {
  tab = open_day(small_day())
  tab.click("Remove Grill")
  whole = tab.stored(:unsent, "undo") else panic("It has just been saved.")
  damaged = each(whole[..100], "[]", whole.replace("Grill", "Cafe"), whole.replace("960", "1440"))
  tab.store(:unsent, "undo", damaged)
  if each(false, true) { tab.reload() }
  expect unplaced(tab) == ["Bakery", "Cafe"] and tab.is_disabled("Undo")
  tab.click("Remove Cafe")
  tab.reload()
  expect unplaced(tab) == ["Bakery"]
  tab.click("Undo")
  expect unplaced(tab) == ["Bakery", "Cafe"]
}

test "a downloaded file holds only the current round" {
  tab = open_day(small_day())
  for button in ["Remove Grill", "Remove Cafe", "Undo", "Download"] { tab.click(button) }
  day = Day {
    ..small_day(),
    restaurants: small_day().restaurants.filter(other => other.name != "Grill"),
  }

  expect tab.downloads()[0].text() == json.encode(Saved { day })
}

// Fills the browser's storage, but for about this many characters.
fn leave_room(tab: BrowserTab, room: Int) {
  var used = "filler".size
  for key in tab.stored_keys(:unsent) { used += key.size + (tab.stored(:unsent, key) else "").size }

  // Stet adds a prefix to each key, and keeps a note of its own.
  tab.store(:local, "filler", "x".repeat(5 * 1024 * 1024 - used - room - 250))
}

const no_room = "This browser has no room to keep all of Undo, so a reload will lose some of it."

test "with little room, the round is saved, and so are the latest changes that fit" {
  set_time_limit(120s)
  tab = open_day(small_day())
  leave_room(tab, 1000)
  for minutes in 11..=14 {
    fill_in(tab, "Edit Grill", "Visit (minutes)", "{minutes}")
    expect tab.is_visible(no_room) == (minutes > 12)
  }

  tab.reload()
  for minutes in [14, 13] {
    expect entry(tab, "Grill") == "Grill 08:00–16:00 {minutes} 5 6"
    tab.click("Undo")
  }

  expect entry(tab, "Grill") == "Grill 08:00–16:00 12 5 6" and tab.is_disabled("Undo")
}

test "a round that needs Undo's room gets it" {
  set_time_limit(120s)
  tab = open_day(small_day())
  for minutes in 11..=13 { fill_in(tab, "Edit Grill", "Visit (minutes)", "{minutes}") }
  leave_room(tab, 0)
  tab.click("Load the sample")
  expect tab.count(role(:alert)) == 0 and tab.is_visible(no_room) and tab.is_enabled("Undo")
  tab.reload()
  expect unplaced(tab).size == 12 and tab.is_disabled("Undo")
}

test "a round that can't be saved at all leaves the stored round its Undo" {
  set_time_limit(120s)
  tab = open_day(small_day())
  tab.click("Remove Grill")
  leave_room(tab, 0)
  tab.click("Load the sample")
  expect tab.has_text(role(:alert), "couldn't be saved")
  tab.reload()
  expect unplaced(tab) == ["Bakery", "Cafe"]
  tab.click("Undo")
  expect unplaced(tab) == ["Bakery", "Grill", "Cafe"]
}

test "with no room for Undo, only the tab that made the latest change can take it back" {
  set_time_limit(120s)
  (first, second) = (open_day(small_day()), open_tab("/"))
  leave_room(first, 0)
  first.click("Remove Grill")
  second.click("Remove Cafe")
  step(first, 1)
  expect first.is_disabled("Undo")
  second.click("Undo")
  expect unplaced(first) == ["Bakery", "Cafe"]
}

test "a change that couldn't be saved at first is saved later with its Undo" {
  tab = open_day(small_day())
  tab.click("Remove Grill")
  tab.set_storage_full(true)
  tab.click("Remove Cafe")
  tab.set_storage_full(false)
  step(tab, 1)
  tab.reload()
  tab.click("Undo")
  expect unplaced(tab) == ["Bakery", "Cafe"]
}
