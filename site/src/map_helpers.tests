// Pointing and dragging on the map, by mouse and by finger.
import json
import test_tabs { BrowserTab, css, open_blank_tab, wait }
import ./helpers { noon_day }
import ./saved { Saved }

// The map's units. They're written out again here, so that the tests also check map_layout's.
pub const block = 24
const left_edge = 32
const bottom_edge = 464
const map_width = 640.0

pub data MapPoint { x: F64, y: F64 }

pub fn corner(east: Int, north: Int) -> MapPoint {
  MapPoint { x: F64(left_edge + east * block), y: F64(bottom_edge - north * block) }
}

// Where the sample has Noodle Bar, and where the rectangle and the noon day have Grill.
pub const noodle_bar = corner(7, 3)
pub const grill = corner(5, 6)

pub fn MapPoint.plus_units(self, right: Int, down: Int) -> MapPoint {
  MapPoint { x: @x + F64(right), y: @y + F64(down) }
}

pub fn MapPoint.plus_pixels(self, tab: BrowserTab, right: Int, down: Int) -> MapPoint {
  scale = map_width / tab.bounding_box(css(".map")).width
  MapPoint { x: @x + F64(right) * scale, y: @y + F64(down) * scale }
}

// The `transform` of a marker that's drawn here.
pub fn MapPoint.translation(self) -> Text { "translate({@x.to_fixed(0)} {@y.to_fixed(0)})" }

pub fn open_noon_result(on_phone: Bool = false) -> BrowserTab {
  tab = open_blank_tab()
  if on_phone {
    tab.add_touch_screen()
    tab.resize(390, 800)
  }

  tab.visit("/")
  tab.store(:unsent, "round", json.encode(Saved { day: noon_day() }))
  tab.click("Skip to result")
  tab
}

pub fn move_mouse(tab: BrowserTab, to: MapPoint) { tab.point_at(css(".map"), to.x, to.y) }

// Presses at the first point, and moves through the others without letting go.
pub fn hold_mouse(tab: BrowserTab, path: [MapPoint]) {
  move_mouse(tab, path[0])
  tab.pointer_down()
  for point in path[1..] { move_mouse(tab, point) }
}

pub fn drag_mouse(tab: BrowserTab, path: [MapPoint]) {
  hold_mouse(tab, path)
  tab.pointer_up()
}

pub fn click_at(tab: BrowserTab, point: MapPoint) { drag_mouse(tab, [point]) }

pub fn land_finger(tab: BrowserTab, point: MapPoint, finger: Int = 1) {
  tab.finger_down(css(".map"), point.x, point.y, finger: finger)
}

pub fn slide_finger(tab: BrowserTab, to: MapPoint, finger: Int = 1) {
  tab.finger_move(css(".map"), to.x, to.y, finger: finger)
}

// Rests on the first point, and slides through the others without lifting.
pub fn hold_finger(tab: BrowserTab, path: [MapPoint]) {
  land_finger(tab, path[0])
  wait(1s)
  for point in path[1..] { slide_finger(tab, point) }
}

pub fn drag_finger(tab: BrowserTab, path: [MapPoint]) {
  hold_finger(tab, path)
  tab.finger_up()
}
