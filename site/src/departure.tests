import ./clock
import ./helpers { noon_day, rectangle }
import ./model { likely_day, model_departure, with_some_due }
import ./search { Search }

// When she leaves, when each visit starts, when she's back, and how long she waits.
fn told(day: Day, route: [Size]) -> Text {
  times = times_for(day, route)
  minutes = [Int(times.leaves_at)] + times.visits.map(visit => visit.starts) + [times.back_at]
  "{minutes.map(clock.time).join(" ")}, waits {times.waiting()}"
}

fn later(day: Day) -> Day { Day { ..day, leaves_later: true } }

test "she leaves later to cut the waiting at any stop, if she has asked to" {
  expect told(noon_day(), [0, 1, 2]) == "08:00 08:06 12:00 13:00 13:38, waits 220"
  expect told(later(noon_day()), [0, 1, 2]) == "11:40 11:46 12:24 13:00 13:38, waits 0"
}

test "with no waiting to cut, or no stops, she keeps her earliest time" {
  expect told(later(noon_day()), [0]) == "08:00 08:06 08:42, waits 0"
  expect told(later(noon_day()), []) == "08:00 08:00, waits 0"
}

test "a kitchen's last permitted minute limits how much later she leaves" {
  day = later(rectangle(bakery: "08:00-09:00", grill: "12:00-15:00"))
  expect told(day, [0, 1]) == "08:54 09:00 12:00 12:20, waits 162"
}

test "each visit still starts as soon as it may" {
  day = later(rectangle(bakery: "08:00-09:00", cafe: "13:00-15:00"))
  expect told(day, [0, 1, 2]) == "08:54 09:00 09:18 13:00 13:18, waits 206"
}

test "a visit moves to a later period, but only if she's back at the same minute" {
  (hours, times) = each(
    ("11:00-11:30 08:00-08:30", "11:24 11:30 12:00 12:20, waits 12"),
    ("08:00-08:30 11:42-14:00", "11:36 11:42 12:00 12:20, waits 0"),
    ("08:00-08:30 11:43-14:00", "08:24 08:30 12:00 12:20, waits 192"),
  )
  expect told(later(rectangle(bakery: hours, grill: "12:00-15:00")), [0, 1]) == times
}

test "she can leave at the end of the day" {
  day = Day { ..later(rectangle(bakery: "23:43-23:59")), back_by: 23 * 60 + 59 }
  expect told(day, [0]) == "23:37 23:43 23:59, waits 0"
}

type Few = Int where 0 <= it <= 7

test "the search is the same, and each version leaves when the plain model says" (
  seed: u32,
  count: Few,
) {
  day = with_some_due(likely_day(seed, count), seed)
  var plain = Search(day), search = Search(later(day))
  plain.finish()
  search.finish()
  expect search.trials == plain.trials and search.versions == plain.versions
  for version in search.versions {
    route = version.order.route
    (before, after) = (times_for(day, route), times_for(later(day), route))
    expect before.leaves_at == day.leaves_at and after.leaves_at == model_departure(day, route)
    expect after.back_at == before.back_at and after.driving() == version.driving
    expect before.waiting() - after.waiting() == after.leaves_at - day.leaves_at
    expect not after.visits.any(visit => visit.is_late)
  }
}
