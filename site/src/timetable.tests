import ./helpers { at, kitchen }

// The office and the two restaurants make a triangle whose sides take 6, 8 and 10 minutes.
fn triangle() -> Day {
  Day {
    office: Spot { east: 0, north: 0 },
    restaurants: [
      kitchen("Bakery", 3, 0, hours: "08:00-08:30", visit_minutes: 20),
      kitchen("Grill", 3, 4, hours: "09:00-10:00", visit_minutes: 45),
    ],
  }
}

fn times(visit: Visit) -> List<Int> { [visit.arrives, visit.starts, visit.leaves] }

test "she waits at a kitchen that isn't ready, and waiting isn't driving" {
  timetable = Timetable(triangle(), [0, 1])
  expect times(timetable.visits[0]) == [at("08:06"), at("08:06"), at("08:26")]
  expect times(timetable.visits[1]) == [at("08:34"), at("09:00"), at("09:45")]
  expect timetable.back_at == at("09:55")
  expect (timetable.driving(), timetable.waiting()) == (24, 26)
  expect not timetable.visits.any(visit => visit.is_late)
}

test "the same loop the other way round is late" {
  timetable = Timetable(triangle(), [1, 0])
  expect timetable.visits.map(visit => visit.is_late) == [false, true]
  expect times(timetable.visits[1]) == [at("09:53"), at("09:53"), at("10:13")]
}

test "with no stops she never leaves the office" {
  timetable = Timetable(triangle(), [])
  expect (timetable.driving(), timetable.back_at) == (0, at("08:00"))
}
