import test_tabs { BrowserTab, css, open_tab, role }
import ./helpers { rectangle }
import ./map_helpers {
  block, click_at, corner, drag_finger, drag_mouse, grill, hold_finger, hold_mouse, noodle_bar,
  open_noon_result,
}
import ./page_helpers { entry, figures, headline, open_day, step }

with test_tabs

test "the lines join the right corners" {
  tab = open_tab("/")
  step(tab, 1)
  (office, golden_wok) = (corner(9, 7), corner(3, 8))
  from_office = ".map .driven:has([x1='{office.x.to_fixed(0)}'])"
  arrow = tab.attribute(css("{from_office} path"), "transform") else ""
  expect arrow.contains("rotate(116.5")  // That's down and to the left, toward Noodle Bar.
  step(tab, 2)
  ends =
    ["x1", "y1", "x2", "y2"].map(name => tab.attribute(css(".map .dropped line"), name) else "")
  expect ends == [office.x, office.y, golden_wok.x, golden_wok.y].map(end => end.to_fixed(0))
  expect tab.attribute(css(".map .marker", text: "3"), "transform") == noodle_bar.translation()
  step(tab, 1)
  expect tab.texts(css(".map .marker.late")) == ["2"]
}

test "a click on an empty corner places a restaurant, and one on a marker edits it" {
  tab = open_tab("/")
  click_at(tab, corner(1, 2))
  tab.type("Name", "Pho 88")
  tab.press("enter")
  expect entry(tab, "Pho 88") == "Pho 88 09:00–16:00 30 1 2"
  click_at(tab, noodle_bar)
  expect tab.value("Name") == "Noodle Bar"
}

test "a restaurant that's dropped on another stays at the last free corner" {
  tab = open_tab("/")
  tab.click("Skip to result")
  drag_mouse(tab, [noodle_bar, corner(12, 4), corner(14, 2)])
  expect entry(tab, "Noodle Bar").ends_with("30 12 4") and tab.count(role(:dialog)) == 0
  expect headline(tab).starts_with("Result")
}

test "a restaurant that's dropped above the grid lands on its edge" {
  tab = open_noon_result()
  drag_mouse(tab, [grill, corner(5, 19)])
  expect entry(tab, "Grill").ends_with("30 5 18")
  expect headline(tab).starts_with("Result") and figures(tab)[0] == "71 min"
}

test "a drag that's canceled, or brought back, changes nothing" {
  tab = open_tab("/")
  step(tab, 2)
  hold_mouse(tab, [noodle_bar, corner(12, 4)])
  tab.press("escape")
  tab.pointer_up()
  drag_mouse(tab, [noodle_bar, corner(12, 4), noodle_bar])
  hold_finger(tab, [noodle_bar, corner(12, 4)])
  tab.cancel_touch()
  expect entry(tab, "Noodle Bar").ends_with("30 7 3") and tab.count(css(".versions li")) == 3
  expect tab.count(role(:dialog)) == 0
}

test "a finger and the arrow keys both move a restaurant" {
  tab = open_tab("/")
  drag_finger(tab, [noodle_bar, corner(7, 0)])
  tab.press_in("Noodle Bar, 7 east and 0 north", "left")
  tab.press("down")
  tab.press("up")
  expect entry(tab, "Noodle Bar").ends_with("30 6 1")
}

test "the office moves too, but not onto a restaurant, nor a restaurant onto it" {
  tab = open_day(rectangle())
  tab.press_in("Office, 2 east and 2 north", "right")
  for _ in 0..2 { tab.press("right") }
  tab.press_in("Bakery, 5 east and 2 north", "left")
  step(tab, 1)
  expect tab.attribute(css(".map .office"), "transform") == corner(4, 2).translation()
  expect figures(tab) == ["4 min", "0 min", "1 of 3", "08:00", "08:14"]
}

test "a drop doesn't write over a change that was made during the drag" {
  tab = open_tab("/")
  tab.press_in("Luigi's, 14 east and 2 north", "up")
  hold_mouse(tab, [noodle_bar, corner(12, 4)])
  tab.press("ctrl+z")
  tab.pointer_up()
  expect entry(tab, "Luigi's").ends_with("30 14 2") and entry(tab, "Noodle Bar").ends_with("30 7 3")
}

test "a click that slips a little at a marker's edge doesn't move the restaurant" {
  tab = open_tab("/")
  step(tab, 3)
  drag_mouse(tab, [noodle_bar.plus_units(16, 0), noodle_bar.plus_units(18, 0)])
  expect entry(tab, "Noodle Bar").ends_with("30 7 3") and tab.count(css(".versions li")) == 4
}

test "a finger can move a restaurant by one block" {
  tab = open_tab("/")
  drag_finger(tab, [noodle_bar, corner(7, 2)])
  expect entry(tab, "Noodle Bar").ends_with("30 7 2")
}

// Presses at one distance from Grill, in the map's units, and lets go at another.
fn drag_outward(tab: BrowserTab, by_finger: Bool, heading: (Int, Int), from: Int, to: Int) {
  path = [from, to].map(far => grill.plus_units(far * heading.0, -far * heading.1))
  if by_finger { drag_finger(tab, path) } else { drag_mouse(tab, path) }
}

test "a slip moves nothing wherever she presses, and a drag of one block moves one block" {
  set_time_limit(120s)
  by_finger = each(false, true)
  heading = each((1, 0), (0, 1), (-1, -1))
  tab = open_day(rectangle())
  for from in [0, 10, 15, 20, 28] {
    drag_outward(tab, by_finger, heading, from, from + 3)
    tab.press("escape")
    expect entry(tab, "Grill").ends_with("10 5 6")
  }

  drag_outward(tab, by_finger, heading, 0, block)
  expect entry(tab, "Grill").ends_with("10 {5 + heading.0} {6 + heading.1}")
}
