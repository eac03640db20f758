import ./helpers { at, kitchen }

test "a visit starts on arrival, or when the kitchen next opens to her" {
  diner = kitchen("Diner", 0, 0, hours: "14:00-15:00 09:00-10:00")
  expect diner.earliest_start(at("08:59")) == at("09:00")
  expect diner.earliest_start(at("09:30")) == at("09:30")
  expect diner.earliest_start(at("10:00")) == at("10:00")
  expect diner.earliest_start(at("10:01")) == at("14:00")
  expect diner.earliest_start(at("15:01")) is none
  expect diner.last_start() == at("15:00")
}

test "a drive is a straight line, rounded up to a whole minute" {
  (day, corner) = (Day { minutes_per_block: 2 }, Spot { east: 0, north: 0 })
  expect day.drive_minutes(corner, corner) == 0
  expect day.drive_minutes(corner, Spot { east: 3, north: 4 }) == 10
  expect day.drive_minutes(corner, Spot { east: 1, north: 2 }) == 5  // 4.47 minutes
}

test "a detour never saves time, and a drive is as long both ways" (
  pace: Pace,
  a: Spot,
  b: Spot,
  c: Spot,
) {
  day = Day { minutes_per_block: pace }
  expect day.drive_minutes(a, c) <= day.drive_minutes(a, b) + day.drive_minutes(b, c)
  expect day.drive_minutes(a, b) == day.drive_minutes(b, a)
}
