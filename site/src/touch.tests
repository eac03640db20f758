// The map under her fingers, on a phone.
import random
import test_tabs { BrowserTab, css, becomes_true, role, wait }
import ./app
import ./day { Day, Spot }
import ./helpers { noon_day }
import ./map_helpers { MapPoint, corner, grill, land_finger, open_noon_result, slide_finger }
import ./page_helpers { entry, figures, kept_day }

with test_tabs

const empty_corner = corner(12, 12)

fn expect_no_change(tab: BrowserTab) {
  expect entry(tab, "Grill").ends_with("30 5 6") and figures(tab)[0] == "28 min"
  expect tab.count(role(:dialog)) == 0 and tab.is_disabled("Undo")
}

test "a pinch with one finger on a restaurant doesn't move it" {
  tab = open_noon_result(on_phone: true)
  (on_grill, other) = each((1, 2), (2, 1))
  for finger in 1..=2 {
    land_finger(tab, if finger == on_grill { grill } else { empty_corner }, finger: finger)
  }

  slide_finger(tab, grill.plus_pixels(tab, -26, 26), finger: on_grill)
  slide_finger(tab, empty_corner.plus_pixels(tab, 26, -26), finger: other)
  for finger in 1..=2 { tab.finger_up(finger) }
  expect_no_change(tab)
}

test "a swipe from a restaurant, or from beside it, scrolls the page" {
  tab = open_noon_result(on_phone: true)
  right = each(0, 13)
  land_finger(tab, grill.plus_pixels(tab, right, 0))
  top = tab.bounding_box(css(".map")).y
  slide_finger(tab, grill.plus_pixels(tab, right, -200))
  tab.finger_up()
  expect_no_change(tab)
  expect tab.bounding_box(css(".map")).y < top - 150.0
}

// Rests on a marker until the ring shows, which it mustn't at once.
fn pick_up(tab: BrowserTab, marker: MapPoint) {
  land_finger(tab, marker)
  expect not tab.is_visible(css(".picked-up"))
  expect becomes_true(1s, () => tab.is_visible(css(".picked-up")))
}

test "a finger that rests on a restaurant picks it up, and carries it" {
  tab = open_noon_result(on_phone: true)
  expect tab.is_visible(
    "Click to add a restaurant. Drag one to move it. With a finger, rest on it first."
  )
  pick_up(tab, grill)
  top = tab.bounding_box(css(".map")).y
  for point in [corner(5, 16), corner(8, 6)] {
    slide_finger(tab, point)
    expect tab.bounding_box(css(".map")).y == top
    expect tab.attribute(css(".picked-up"), "cx") == point.x.to_fixed(0)
    expect tab.attribute(css(".picked-up"), "cy") == point.y.to_fixed(0)
  }

  tab.finger_up()
  expect entry(tab, "Grill").ends_with("30 8 6") and figures(tab)[0] == "36 min"
  expect not tab.is_visible(css(".picked-up")) and tab.count(role(:dialog)) == 0
}

test "it carries the office too, even by one block" {
  tab = open_noon_result(on_phone: true)
  pick_up(tab, corner(2, 2))
  slide_finger(tab, corner(2, 1))
  tab.finger_up()
  expect kept_day(tab) == Day { ..noon_day(), office: Spot { east: 2, north: 1 } }
}

test "a second finger puts it back, whichever finger she then moves or lifts" {
  tab = open_noon_result(on_phone: true)
  pick_up(tab, grill)
  slide_finger(tab, corner(8, 6))
  land_finger(tab, empty_corner, finger: 2)
  expect not tab.is_visible(css(".picked-up")) and tab.is_visible("Grill, 5 east and 6 north")
  (lifted, moved) = each((1, 2), (2, 1))
  tab.finger_up(lifted)
  slide_finger(tab, corner(10, 6), finger: moved)
  tab.finger_up(moved)
  expect_no_change(tab)

  // The next drag is none the worse for it.
  pick_up(tab, grill)
  slide_finger(tab, corner(8, 6))
  tab.finger_up()
  expect entry(tab, "Grill").ends_with("30 8 6")
}

test "a tap opens the form, even a slow one" {
  tab = open_noon_result(on_phone: true)
  land_finger(tab, grill.plus_pixels(tab, each(0, 13), 0))
  wait(each(0s, 1s))
  tab.finger_up()
  expect tab.value("Name") == "Grill" and kept_day(tab) == noon_day()
  expect not tab.is_visible(css(".picked-up"))
}

// Where a finger comes down.
type Landing = by_marker | empty_corner | off_map

fn land_on(tab: BrowserTab, landing: Landing, finger: Int, edit dice: random.Rng) {
  marker = noon_day().spots()[dice.below(4)]
  (right, down) = (dice.below(21) - 10, dice.below(21) - 10)
  match landing {
    :by_marker => land_finger(
      tab,
      corner(marker.east, marker.north).plus_pixels(tab, right, down),
      finger: finger,
    )
    :empty_corner => land_finger(tab, empty_corner.plus_pixels(tab, right, down), finger: finger)
    :off_map => tab.finger_down(css(".beside h2"), 5.0, 5.0, finger: finger)
  }
}

// This is far enough from every landing not to be a tap.
fn slide_away(tab: BrowserTab, finger: Int, edit dice: random.Rng) {
  slide_finger(tab, corner(17 + dice.below(8), dice.below(7)), finger: finger)
}

test "no finger changes the day unless it rests first, and is alone until it lifts" {
  set_time_limit(120s)
  (first, second) = (Landing.all[each(0..3)], Landing.all[each(0..3)])
  var dice = random.new(u32(3 * Int(first) + Int(second)))
  tab = open_noon_result(on_phone: true)
  tab.resize(390, 1200)  // The gestures scroll the page, and the map has to stay in reach.
  tab.set_frame_rate(10)
  for gesture in 0..6 {
    // The first gesture is a swipe. In the others, a second finger lands sooner or later.
    var down: List<Int> = [1]
    land_on(tab, first, 1, edit dice)
    if gesture > 0 {
      if gesture % 2 == 0 { wait(1s) }
      if gesture > 3 { slide_away(tab, 1, edit dice) }
      land_on(tab, second, 2, edit dice)
      down.push(2)
    }

    dice.shuffle(edit down)
    for finger in down {
      if gesture > 0 and dice.below(2) == 0 { wait(1s) }
      if gesture == 0 or dice.below(3) > 0 { slide_away(tab, finger, edit dice) }
      if dice.below(2) == 0 { wait(1s) }
      tab.finger_up(finger)
    }

    expect kept_day(tab) == noon_day()
    expect_no_change(tab)
  }
}
