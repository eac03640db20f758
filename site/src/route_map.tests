import test_tabs { BrowserTab, css, open_tab, role, wait }
import ./helpers { noon_day, rectangle }
import ./page_helpers { entry, figures, headline, open_day, step }

with test_tabs

fn point(tab: BrowserTab, east: Int, north: Int) {
  tab.point_at(css(".map"), F64(32 + east * 24), F64(464 - north * 24))
}

// Picks up Noodle Bar, and holds it over each of these corners in turn.
fn carry(tab: BrowserTab, corners: [(Int, Int)]) {
  point(tab, 7, 3)
  tab.pointer_down()
  for (east, north) in corners { point(tab, east, north) }
}

fn rest_finger(tab: BrowserTab, x: F64, y: F64) {
  tab.finger_down(css(".map"), x, y)
  wait(1s)
}

test "the lines join the right corners" {
  tab = open_tab("/")
  step(tab, 1)
  arrow = tab.attribute(css(".map .driven:has([x1='248']) path"), "transform") else ""
  expect arrow.contains("rotate(116.5")  // That's down and to the left, toward Noodle Bar.
  step(tab, 2)
  ends =
    ["x1", "y1", "x2", "y2"].map(name => tab.attribute(css(".map .dropped line"), name) else "")
  expect ends == ["248", "296", "104", "272"]  // That's from the office to Golden Wok.
  expect tab.attribute(css(".map .marker", text: "3"), "transform") == "translate(200 392)"
  step(tab, 1)
  expect tab.texts(css(".map .marker.late")) == ["2"]
}

test "a click on an empty corner places a restaurant, and one on a marker edits it" {
  tab = open_tab("/")
  point(tab, 1, 2)
  tab.pointer_down()
  tab.pointer_up()
  tab.type("Name", "Pho 88")
  tab.press("enter")
  expect entry(tab, "Pho 88") == "Pho 88 09:00–16:00 30 1 2"
  carry(tab, [])
  tab.pointer_up()
  expect tab.value("Name") == "Noodle Bar"
}

test "a restaurant that's dropped on another stays at the last free corner" {
  tab = open_tab("/")
  tab.click("Skip to result")
  carry(tab, [(12, 4), (14, 2)])
  tab.pointer_up()
  expect entry(tab, "Noodle Bar").ends_with("30 12 4") and tab.count(role(:dialog)) == 0
  expect headline(tab).starts_with("Result")
}

test "a restaurant that's dropped above the grid lands on its edge" {
  tab = open_day(noon_day())
  tab.click("Skip to result")
  point(tab, 5, 6)
  tab.pointer_down()
  point(tab, 5, 19)
  tab.pointer_up()
  expect entry(tab, "Grill").ends_with("30 5 18")
  expect headline(tab).starts_with("Result") and figures(tab)[0] == "71 min"
}

test "a drag that's canceled, or brought back, changes nothing" {
  tab = open_tab("/")
  step(tab, 2)
  carry(tab, [(12, 4)])
  tab.press("escape")
  tab.pointer_up()
  carry(tab, [(12, 4), (7, 3)])
  tab.pointer_up()
  rest_finger(tab, 200.0, 392.0)
  tab.finger_move(css(".map"), 320.0, 368.0)
  tab.cancel_touch()
  expect entry(tab, "Noodle Bar").ends_with("30 7 3") and tab.count(css(".versions li")) == 3
  expect tab.count(role(:dialog)) == 0
}

test "a finger and the arrow keys both move a restaurant" {
  tab = open_tab("/")
  rest_finger(tab, 200.0, 392.0)
  tab.finger_move(css(".map"), 200.0, 464.0)
  tab.finger_up()
  tab.press_in("Noodle Bar, 7 east and 0 north", "left")
  tab.press("down")
  tab.press("up")
  expect entry(tab, "Noodle Bar").ends_with("30 6 1")
}

test "the office moves too, but not onto a restaurant, nor a restaurant onto it" {
  tab = open_day(rectangle())
  tab.press_in("Office, 2 east and 2 north", "right")
  for _ in 0..2 { tab.press("right") }
  tab.press_in("Bakery, 5 east and 2 north", "left")
  step(tab, 1)
  expect tab.attribute(css(".map .office"), "transform") == "translate(128 416)"
  expect figures(tab) == ["4 min", "0 min", "1 of 3", "08:00", "08:14"]
}

test "a drop doesn't write over a change that was made during the drag" {
  tab = open_tab("/")
  tab.press_in("Luigi's, 14 east and 2 north", "up")
  carry(tab, [(12, 4)])
  tab.press("ctrl+z")
  tab.pointer_up()
  expect entry(tab, "Luigi's").ends_with("30 14 2") and entry(tab, "Noodle Bar").ends_with("30 7 3")
}

test "a click that slips a little at a marker's edge doesn't move the restaurant" {
  tab = open_tab("/")
  step(tab, 3)
  tab.point_at(css(".map"), 216.0, 392.0)
  tab.pointer_down()
  tab.point_at(css(".map"), 218.0, 392.0)
  tab.pointer_up()
  expect entry(tab, "Noodle Bar").ends_with("30 7 3") and tab.count(css(".versions li")) == 4
}

test "a finger can move a restaurant by one block" {
  tab = open_tab("/")
  rest_finger(tab, 200.0, 392.0)
  tab.finger_move(css(".map"), 200.0, 416.0)
  tab.finger_up()
  expect entry(tab, "Noodle Bar").ends_with("30 7 2")
}

// Presses at one distance from the rectangle's Grill, slides to another and lets go. Both are in
// the map's units, which are 24 to a block.
fn slide(tab: BrowserTab, by_finger: Bool, heading: (Int, Int), from: Int, to: Int) {
  [start, end] = [from, to].map(far => (F64(152 + far * heading.0), F64(320 - far * heading.1)))
    else panic("There are two.")
  if by_finger {
    rest_finger(tab, start.0, start.1)
    tab.finger_move(css(".map"), end.0, end.1)
    tab.finger_up()
  } else {
    tab.point_at(css(".map"), start.0, start.1)
    tab.pointer_down()
    tab.point_at(css(".map"), end.0, end.1)
    tab.pointer_up()
  }
}

test "a slip moves nothing wherever she presses, and a drag of one block moves one block" {
  set_time_limit(120s)
  by_finger = each(false, true)
  heading = each((1, 0), (0, 1), (-1, -1))
  tab = open_day(rectangle())
  for from in [0, 10, 15, 20, 28] {
    slide(tab, by_finger, heading, from, from + 3)
    tab.press("escape")
    expect entry(tab, "Grill").ends_with("10 5 6")
  }

  slide(tab, by_finger, heading, 0, 24)
  expect entry(tab, "Grill").ends_with("10 {5 + heading.0} {6 + heading.1}")
}
