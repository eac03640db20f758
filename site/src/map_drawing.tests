import random
import test_tabs { BrowserTab, css, open_tab, role, wait }
import ./helpers { kitchen, with_due }
import ./map_helpers { corner, move_mouse }
import ./page_helpers { open_day }
import ./sample { sample_day }

with test_tabs

// Measures the drawing inside this element, and lists the names that cover a name or a marker.
fn covering(tab: BrowserTab, map: Str) -> List<Text> {
  names = tab.texts(css("{map} .name"))
  boxes = tab.bounding_boxes(css("{map} .name"))
  markers = tab.bounding_boxes(css("{map} .marker, {map} .office path"))
  var found = List<Text>()
  for i, box in boxes {
    if (markers + boxes[..i]).any(other => box.overlaps(other)) { found.push(names[i]) }
  }

  found
}

const street: List<Text> = [
  "Harbor Fish Fry", "Golden Wok Express", "Luigi's Trattoria", "Early Bird Bakery",
  "Night Owl Diner", "Rosa's Tacos",
]

fn one_street() -> Day {
  Day {
    office: Spot { east: 2, north: 2 },
    restaurants: List.filled_by(6, i => kitchen(street[i], 9 + i, 9)),
  }
}

test "along one street, no name covers another or a marker" {
  set_time_limit(120s)
  tab = open_day(with_due(one_street(), street.map(name => name[..])[..each(0, 6)]))
  tab.click("Skip to result")
  expect covering(tab, ".map") == []
  tab.set_printing(true)
  expect covering(tab, ".day-sheet") == []
}

test "pointing at a marker shows its whole name" {
  set_time_limit(120s)
  tab = open_day(one_street())
  for i, name in street {
    tab.hover("{name}, {9 + i} east and 9 north")
    wait(1s)
    expect tab.texts(role(:tooltip)) == [name]
  }
}

test "a name that's showing isn't cut off, and doesn't stand in the way of the marker below" {
  set_time_limit(120s)
  long = "Cafe".repeat(40)
  tab = open_day(Day { restaurants: [kitchen(long, 5, 10), kitchen("Grill", 5, 8)] })
  tab.hover("{long}, 5 east and 10 north")
  wait(1s)
  expect tab.texts(role(:tooltip)) == [long] and not tab.overflows_horizontally(role(:tooltip))
  move_mouse(tab, corner(5, 8))
  wait(1s)
  expect tab.texts(role(:tooltip)) == ["Grill"]
}

test "the sample's names are all drawn whole" {
  names = sample_day.restaurants.map(restaurant => restaurant.name) + ["Office"]
  expect open_tab("/").texts(css(".map .name")).sorted() == names.sorted()
}

// Thirty restaurants crowd round the office, in a corner of the grid or in its middle. Their names
// are of very wide and very narrow letters, in several alphabets.
fn crowd(seed: u32) -> Day {
  words = ["WWWWWWWW", "Mamma Mia", "lil ", "ЖШЮЩ", "寿司屋", "🍕🍔", "﷽", "مطعم ", "Cafe "]
  (east, north) = [(0, 0), (12, 9), (6, 4)][seed % 3]
  var dice = random.new(seed), day = Day { office: Spot { east, north } }
  while day.restaurants.size < 30 {
    spot = Spot { east: east + dice.below(13), north: north + dice.below(10) }
    if day.place_at(spot) is not none { continue }
    name = "{words[dice.below(words.size)].repeat(1 + dice.below(3))}{day.restaurants.size}"
    day.restaurants.push(kitchen(name, spot.east, spot.north, hours: "08:00-08:30"))
  }

  day
}

// Where each name is, from the map's corner.
fn placement(tab: BrowserTab) -> List<(F64, F64)> {
  map = tab.bounding_box(css(".map"))
  tab.bounding_boxes(css(".map .name"))
    .map(box => ((box.x - map.x).round(), (box.y - map.y).round()))
}

test "no name covers another or a marker on a crowded day, on a phone or on paper" {
  set_time_limit(120s)
  tab = open_day(crowd(u32(each(0..6))))
  drawn = placement(tab)
  expect drawn.size >= 5

  // Late stops have the largest markers.
  while tab.count(css(".map .marker.late")) == 0 { tab.press("right") }
  expect placement(tab) == drawn
  for width in [1280, 360] {
    tab.resize(width, 1000)
    expect covering(tab, ".map") == []
  }

  tab.set_printing(true)
  expect covering(tab, ".day-sheet") == []
}
