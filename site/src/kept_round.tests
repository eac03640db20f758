import json
import test_tabs { open_tab, role, wait }
import ./day { Day }
import ./helpers { kitchen, rectangle }
import ./page_helpers { open_day, open_kept, route, step, unplaced, unreadable }

with test_tabs

test "the page works with storage that's damaged and full" {
  tab = open_kept(`{"day":{"leaves_at":900,"back_by":10}}`)
  tab.set_storage_full(true)
  tab.click("Remove Golden Wok")
  tab.click("Next trial")
  expect route(tab).size == 1 and unplaced(tab).size == 10
}

test "a change that couldn't be saved isn't taken back by playing or by leaving the tab" {
  tab = open_day(rectangle())
  tab.set_storage_full(true)
  tab.click("Remove Grill")
  tab.click("Play")
  wait(5s)
  tab.hide()
  tab.show()
  expect route(tab) == ["Cafe", "Bakery"] and unplaced(tab).is_empty()
  expect tab.has_text(role(:alert), "couldn't be saved") and tab.is_enabled("Undo")
}

test "she's told when the round that was kept can't be read" {
  tab = open_kept(`{"day":{"leaves_at":900,"back_by":10}}`)
  expect tab.texts(role(:alert)) == [unreadable]
}

test "a kept round in which two restaurants share a name isn't used" {
  tab = open_day(Day { restaurants: [kitchen("Cafe", 1, 1), kitchen("Cafe", 2, 2)] })
  expect not unplaced(tab).has("Cafe")
}

test "a kept round is either used as it is, or set aside whole with a notice" {
  whole = json.encode(Saved { day: rectangle() })
  text = each(
    whole,
    whole[..100],
    whole.replace("Grill", "Cafe"),
    whole.replace(`"east":5,"north":6`, `"east":5,"north":2`),
    whole.replace(`"east":5,"north":6`, `"east":2,"north":2`),
    whole.replace("1439", "1440"),
  )
  tab = open_tab("/")
  tab.store(:unsent, "round", text)
  if each(false, true) { tab.reload() }
  expect tab.is_visible(unreadable) == (text != whole)
  expect unplaced(tab).size == if text == whole { 3 } else { 12 }
  step(tab, 1)
  expect text == whole or tab.stored(:unsent, "round.unread") == text
}

// No test can kill the browser, so this looks in the one area that's sure to outlast that.
test "the round is kept where a crash can't take it" {
  tab = open_tab("/")
  tab.click("New round")
  kept = json.decode<Saved>(tab.stored(:unsent, "round") else "nothing")
  expect kept.day.restaurants.is_empty()
}
