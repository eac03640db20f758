import ./helpers { kitchen }

test "a name moves aside for a neighbor's, and stays on the map" {
  day = Day {
    restaurants: [kitchen("Harbor Fish Fry", 0, 5), kitchen("A very long name for a cafe", 1, 5)],
  }

  [first, second] = labels(day) else panic("There are two restaurants.")
  expect first.y > y_of(5) and second.y < y_of(5)
  expect first.x == 52
  expect second.text == "A very long name fo…"
}

test "a long name keeps as many letters in any alphabet" {
  day = Day { restaurants: [kitchen("Ресторан Золотой Дракон", 5, 5)] }
  expect labels(day)[0].text == "Ресторан Золотой Др…"
}

test "any name that a file could hold gets a label on the map" (name: Text, spot: Spot) {
  label = labels(Day { restaurants: [kitchen(name.repeat(9), spot.east, spot.north)] })[0]
  expect 0 <= label.x <= width and half_width(label.text) <= longest_label * letter_width / 2
}
