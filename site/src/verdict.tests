import ./helpers { at, rectangle, with_due }

// These take 28 and 32 minutes of driving.
const round: List<Size> = [0, 1, 2]
const crossed: List<Size> = [0, 2, 1]

test "a new order is kept only if it's strictly shorter" {
  expect judge(rectangle(), crossed, round) == :kept
  expect judge(rectangle(), round, crossed) == :no_shorter
  expect judge(rectangle(), round, [2, 1, 0]) == :no_shorter
}

test "a visit may start in the last permitted minute, and no later" {
  expect judge(rectangle(cafe: "08:00-08:40"), crossed, round) == :kept
  expect judge(rectangle(cafe: "08:00-08:39"), crossed, round) == :misses_hours
}

test "she may be back in the last minute of her day, and no later" {
  expect judge(Day { ..rectangle(), back_by: at("08:58") }, crossed, round) == :kept
  expect judge(Day { ..rectangle(), back_by: at("08:57") }, crossed, round) == :back_late
}

test "a stop is worth its driving, and dropping one isn't a saving" {
  expect judge(rectangle(), [0, 1], round) == :kept
  expect judge(rectangle(), round, [0, 1]) == :fewer_stops
}

test "a due stop is worth any number of others, and any driving" {
  day = with_due(rectangle(), ["Grill"])
  expect judge(day, [0, 2], [1]) == :kept and judge(day, [0], [1]) == :kept
  expect judge(day, [1], [0, 2]) == :fewer_due and judge(day, [1], [0]) == :fewer_due
  expect judge(day, [1], []) == :fewer_due
}

test "with as many due stops, more stops win, and then less driving" {
  day = with_due(rectangle(), ["Bakery", "Grill"])
  expect judge(day, [0], [1, 2]) == :kept and judge(day, [1, 2], [0]) == :fewer_stops
  expect judge(day, [1], [0]) == :kept and judge(day, [0], [1]) == :no_shorter
}

test "being due bends neither a kitchen's hours nor hers" {
  expect judge(with_due(rectangle(grill: "08:00-08:09"), ["Grill"]), [0], [1]) == :misses_hours
  expect judge(Day { ..with_due(rectangle(), ["Grill"]), back_by: at("08:29") }, [0], [1])
    == :back_late
}
