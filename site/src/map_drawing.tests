import test_tabs { BrowserTab, css, open_tab, role, wait }
import ./app
import ./helpers { kitchen }
import ./page_helpers { open_day }
import ./sample { sample_day }

with test_tabs

// Measures the drawing inside this element, and lists the names that cover a name or a marker.
fn covering(tab: BrowserTab, map: Str) -> List<Text> {
  names = tab.texts(css("{map} .name"))
  boxes = tab.bounding_boxes(css("{map} .name"))
  markers = tab.bounding_boxes(css("{map} .marker, {map} .office path"))
  var found = List<Text>()
  for i, box in boxes {
    if (markers + boxes[..i]).any(other => box.overlaps(other)) { found.push(names[i]) }
  }

  found
}

const street: List<Text> = [
  "Harbor Fish Fry", "Golden Wok Express", "Luigi's Trattoria", "Early Bird Bakery",
  "Night Owl Diner", "Rosa's Tacos",
]

fn one_street() -> Day {
  Day {
    office: Spot { east: 2, north: 2 },
    restaurants: List.filled_by(6, i => kitchen(street[i], 9 + i, 9)),
  }
}

test "along one street, no name covers another or a marker" {
  set_time_limit(120s)
  tab = open_day(one_street())
  tab.click("Skip to result")
  expect covering(tab, ".map") == []
  tab.set_printing(true)
  expect covering(tab, ".day-sheet") == []
}

test "pointing at a marker shows its whole name" {
  set_time_limit(120s)
  tab = open_day(one_street())
  for i, name in street {
    tab.hover("{name}, {9 + i} east and 9 north")
    wait(1s)
    expect tab.texts(role(:tooltip)) == [name]
  }
}

test "the sample's names are all drawn whole" {
  names = sample_day.restaurants.map(restaurant => restaurant.name) + ["Office"]
  expect open_tab("/").texts(css(".map .name")).sorted() == names.sorted()
}
