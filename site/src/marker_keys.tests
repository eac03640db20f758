// Whether an arrow key goes to a marker on the map, or steps through the trials.
import test_tabs { BrowserTab, css, role }
import ./app
import ./day { Spot }
import ./helpers { noon_day }
import ./map_helpers {
  corner, drag_finger, drag_mouse, grill, hold_finger, hold_mouse, open_noon_result,
}
import ./page_helpers { entry, headline, kept_day, open_day }

with test_tabs

const grill_marker = "Grill, 5 east and 6 north"

fn tab_to(tab: BrowserTab, marker: Str) {
  for _ in 0..40 {
    if tab.is_focused(marker) { return }
    tab.press("tab")
  }

  panic("Tab never reaches it.")
}

test "after a click on a marker, the left arrow shows the previous trial" {
  tab = open_noon_result()
  tab.click(grill_marker)
  if each(false, true) { tab.click("Cancel") } else { tab.press("escape") }
  tab.press("left")
  expect entry(tab, "Grill").ends_with("30 5 6") and tab.texts(css(".tally b")) == ["Trial 4"]
  expect headline(tab) == "Kept Insert Cafe between Grill and the office"
}

test "so it does after a drag" {
  tab = open_noon_result()
  drag_mouse(tab, [grill, corner(8, 6)])
  expect tab.texts(css(".tally b")) == ["4 trials"]
  tab.press("left")
  expect entry(tab, "Grill").ends_with("30 8 6") and tab.texts(css(".tally b")) == ["Trial 4"]
}

test "a marker that she has reached by Tab takes a plain arrow, and leaves a shortcut alone" {
  tab = open_day(noon_day())
  tab_to(tab, grill_marker)
  tab.press("shift+right")
  expect entry(tab, "Grill").ends_with("30 5 6")
  expect headline(tab) == "Kept Drive to Bakery and back"
  expect tab.is_visible(css(".arrows"))
  tab.press("left")
  expect entry(tab, "Grill").ends_with("30 4 6")
}

test "it keeps the keys, and shows that, when a form that she opened by keyboard closes" {
  tab = open_noon_result()
  tab_to(tab, grill_marker)
  tab.press("enter")
  tab.type("Name", "Diner")
  tab.click("Save")
  expect tab.bounding_box(css(".arrows")).overlaps(tab.bounding_box("Diner, 5 east and 6 north"))
  tab.press("up")
  expect entry(tab, "Diner").ends_with("30 5 7")
}

test "an arrow that points off the grid changes nothing" {
  var day = noon_day()
  day.restaurants[0].spot = Spot { east: 0, north: 0 }
  tab = open_day(day)
  tab.click("Skip to result")
  tab_to(tab, "Bakery, 0 east and 0 north")
  for arrow in ["left", "down"] { tab.press(arrow) }
  expect headline(tab) == "Result Version 3 makes 3 stops in 35 min of driving"
  expect kept_day(tab) == day and tab.is_disabled("Undo")
}

test "the list of shortcuts says how the keys move a marker" {
  tab = open_day(noon_day())
  tab.press("?")
  expect tab.has_text(role(:dialog), "press Tab until its marker on the map has arrows round it")
}

const arrows: List<Text> = ["left", "up", "right", "down"]

fn expect_arrows_only_step(tab: BrowserTab) {
  expect not tab.is_visible(css(".arrows"))
  (day, shown) = (kept_day(tab), headline(tab))
  for arrow in arrows {
    tab.press(arrow)
    expect kept_day(tab) == day and (headline(tab) != shown) == (arrow is "left" | "up")
  }
}

type Pointing = click | right_click | tap | slow_tap | mouse_drag | finger_drag | canceled_drag

// The drags go to the next corner, which for a finger can end in a click.
fn point_at_grill(tab: BrowserTab, way: Pointing) {
  match way {
    :click => tab.click(grill_marker)
    :right_click => tab.right_click(grill_marker)
    :tap => tab.tap(grill_marker)
    :slow_tap => drag_finger(tab, [grill])
    :mouse_drag => drag_mouse(tab, [grill, corner(6, 6)])
    :finger_drag => drag_finger(tab, [grill, corner(6, 6)])
    :canceled_drag => {
      hold_finger(tab, [grill, corner(6, 6)])
      tab.cancel_touch()
    }
  }
}

test "no way of pointing at a marker leaves it the keys, whatever had them before" {
  set_time_limit(120s)
  way = Pointing.all[each(0..Pointing.all.size)]
  tab = open_noon_result()
  for (before, closing) in [
    ("Replay", "Cancel"),
    (grill_marker, "escape"),
    ("Office, 2 east and 2 north", "Save"),
    ("Speed", "enter"),
  ] {
    tab.focus(before)
    point_at_grill(tab, way)
    expect tab.count(role(:dialog)) == if way is :click | :tap | :slow_tap { 1 } else { 0 }
    if tab.count(role(:dialog)) == 1 {
      if closing is "Cancel" | "Save" { tab.click(closing) } else { tab.press(closing) }
    }

    expect_arrows_only_step(tab)
    if kept_day(tab) != noon_day() { tab.click("Undo") }
  }
}

test "nor does a marker have them while the mouse is holding it" {
  tab = open_noon_result()
  hold_mouse(tab, [grill])
  expect_arrows_only_step(tab)
}

test "a restaurant that's removed doesn't pass the keys to the next" {
  tab = open_noon_result()
  tab_to(tab, grill_marker)
  tab.press("enter")
  tab.press_in("Remove", "enter")
  expect_arrows_only_step(tab)
}

test "no arrow with Shift, Alt, Ctrl or Command moves a marker" {
  tab = open_noon_result()
  tab_to(tab, each(grill_marker, "Office, 2 east and 2 north"))
  for held in ["shift", "alt", "ctrl", "meta", "ctrl+shift"] {
    for arrow in arrows {
      tab.press("{held}+{arrow}")
      expect kept_day(tab) == noon_day()
    }
  }
}
