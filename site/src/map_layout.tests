import ./helpers { kitchen }

fn label_of(day: Day, place: Place) -> Label? {
  labels(day).first_where(label => label.place == place)
}

test "a name moves aside for a neighbor's, and stays on the map" {
  day = Day {
    restaurants: [kitchen("Harbor Fish Fry", 0, 5), kitchen("A very long name for a cafe", 1, 5)],
  }

  [_, first, second] = labels(day) else panic("There are two restaurants and an office.")
  expect first.y > y_of(5) and second.y < y_of(5)
  expect first.x == 51 and first.half_width == 51
  expect second.text == "A very long name fo…"
}

test "a long name keeps as many letters in any alphabet" {
  day = Day { restaurants: [kitchen("Ресторан Золотой Дракон", 5, 5)] }
  expect label_of(day, :restaurant(0))?.text == "Ресторан Золотой Др…"
}

test "any name that a file could hold gets a label on the map" (name: Text, spot: Spot) {
  // The office is out of its way.
  office = Spot { east: 12, north: (spot.north + 9) % 18 }
  day = Day { office, restaurants: [kitchen(name.repeat(9), spot.east, spot.north)] }
  label = label_of(day, :restaurant(0)) else panic("There's room for it.")
  expect label.half_width <= label.x <= width - label.half_width and 0 < label.y < height
  expect unicode.display_width(label.text) <= longest_label
}

test "a name that's hemmed in is drawn whole, shortened or left off, as the gap allows" {
  (gap, text) = each((6, "Golden Wok"), (4, "Golde…"), (3, ""))
  neighbors = [kitchen("A", 5, 6), kitchen("B", 5, 4), kitchen("C", 4, 5), kitchen("D", 5 + gap, 5)]
  day = Day { restaurants: [kitchen("Golden Wok", 5, 5)] + neighbors }
  expect (label_of(day, :restaurant(0))?.text else "") == text
}

test "the office's name moves aside for a marker too" {
  day = Day { office: Spot { east: 5, north: 5 }, restaurants: [kitchen("Cafe", 5, 4)] }
  expect label_of(day, :office)?.y == y_of(5) - 29
}
