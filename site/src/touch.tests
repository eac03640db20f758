// The map under her fingers, on a phone.
import json
import test_tabs { BrowserTab, css, open_blank_tab, role, wait }
import ./app
import ./helpers { noon_day }
import ./map_layout { width, x_of, y_of }
import ./page_helpers { entry, figures }
import ./saved { Saved }

with test_tabs

fn open_noon_result() -> BrowserTab {
  tab = open_blank_tab()
  tab.add_touch_screen()
  tab.resize(390, 800)
  tab.visit("/")
  tab.store(:unsent, "round", json.encode(Saved { day: noon_day() }))
  tab.click("Skip to result")
  tab
}

const grill = (5, 6)
const empty_corner = (12, 12)

// The point of the map that's this many pixels to the right of a corner, and below it.
fn near(tab: BrowserTab, corner: (Int, Int), pixels: (Int, Int)) -> (F64, F64) {
  scale = F64(width) / tab.bounding_box(css(".map")).width
  (F64(x_of(corner.0)) + F64(pixels.0) * scale, F64(y_of(corner.1)) + F64(pixels.1) * scale)
}

fn land(tab: BrowserTab, corner: (Int, Int), off: (Int, Int) = (0, 0), finger: Int = 1) {
  (x, y) = near(tab, corner, off)
  tab.finger_down(css(".map"), x, y, finger: finger)
}

fn slide(tab: BrowserTab, corner: (Int, Int), off: (Int, Int) = (0, 0), finger: Int = 1) {
  (x, y) = near(tab, corner, off)
  tab.finger_move(css(".map"), x, y, finger: finger)
}

fn expect_no_change(tab: BrowserTab) {
  expect entry(tab, "Grill").ends_with("30 5 6") and figures(tab)[0] == "28 min"
  expect tab.count(role(:dialog)) == 0 and tab.is_disabled("Undo")
}

test "a pinch with one finger on a restaurant doesn't move it" {
  tab = open_noon_result()
  (on_grill, other) = each((1, 2), (2, 1))
  for finger in 1..=2 {
    land(tab, if finger == on_grill { grill } else { empty_corner }, finger: finger)
  }

  slide(tab, grill, off: (-26, 26), finger: on_grill)
  slide(tab, empty_corner, off: (26, -26), finger: other)
  for finger in 1..=2 { tab.finger_up(finger) }
  expect_no_change(tab)
}

test "a swipe from a restaurant, or from beside it, scrolls the page" {
  tab = open_noon_result()
  right = each(0, 13)
  land(tab, grill, off: (right, 0))
  top = tab.bounding_box(css(".map")).y
  slide(tab, grill, off: (right, -200))
  tab.finger_up()
  expect_no_change(tab)
  expect tab.bounding_box(css(".map")).y < top - 150.0
}
