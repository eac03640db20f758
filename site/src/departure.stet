// When she leaves the office for an accepted route. The search never looks here, and always plans
// from her earliest time.
import ./clock { Minute }
import ./day { Day }
import ./timetable {
  Timetable, arrival, first_drives, is_route_of, keeps_all_hours, spot_of, starts_in_hours,
  visiting_along,
}
import ./verdict { is_workable, judge }

// The times that she's given for a route that keeps all the hours.
pub fn times_for(day: Day, route: [Size]) -> Timetable {
  proved require is_workable(day, route)
  spec without_box = Timetable(day, route)
  claim never panics
  claim if not day.leaves_later { result == without_box }

  // They're the times that follow from when she leaves, so each visit starts as soon as it may.
  claim day.leaves_at <= result.leaves_at <= day.back_by
  claim result == Timetable(leaving_at(day, result.leaves_at), route)

  // Leaving later costs her nothing, and every minute of it comes off her waiting.
  claim every visit in result.visits { starts_in_hours(day, visit) and not visit.is_late }
  claim result.back_at == without_box.back_at and result.driving() == without_box.driving()
  claim result.waiting() == without_box.waiting() - (result.leaves_at - day.leaves_at)

  // By no choice of times could she leave later still, keep the hours and be back as soon.
  claim every minute: Minute, starts: List<Int> {
    if day.leaves_later and result.leaves_at < minute <= day.back_by {
      not is_back_by(leaving_at(day, minute), route, starts, without_box.back_at)
    }
  }

  earliest = Timetable(day, route)
  if not day.leaves_later or route.is_empty() { return earliest }
  proof times_are_a_plan(day, route)
  latest = latest_starts(day, route, earliest.visits.map(visit => visit.starts), earliest.back_at)
  later = leaving_at(day, latest[0] - earliest.visits[0].drive)
  proof only_waiting_changes(day, later, route, latest)
  prove every minute: Minute, starts: List<Int> {
    if later.leaves_at < minute <= day.back_by {
      not is_back_by(leaving_at(day, minute), route, starts, earliest.back_at)
    }
  } by {
    if later.leaves_at < minute <= day.back_by
        and is_back_by(leaving_at(day, minute), route, starts, earliest.back_at) {
      could_leave_sooner(day, leaving_at(day, minute), route, starts, earliest.back_at)
    }
  }

  Timetable(later, route)
}

// The last minute at which she can leave and keep all the hours, however much later she's back.
pub fn last_departure(day: Day, route: [Size]) -> Minute {
  proved require is_workable(day, route) and not route.is_empty()
  claim never panics
  claim day.leaves_at <= result <= day.back_by
  claim every minute: Minute {
    if day.leaves_at <= minute <= day.back_by {
      is_workable(leaving_at(day, minute), route) == (minute <= result)
    }
  }

  earliest = Timetable(day, route)
  proof times_are_a_plan(day, route)
  latest = latest_starts(day, route, earliest.visits.map(visit => visit.starts), day.back_by)
  last: Minute = latest[0] - earliest.visits[0].drive
  prove every minute: Minute {
    if day.leaves_at <= minute <= last { is_workable(leaving_at(day, minute), route) }
  } by {
    if day.leaves_at <= minute <= last {
      prove is_back_by(leaving_at(day, minute), route, latest, day.back_by)
    }
  }

  prove every minute: Minute {
    if last < minute <= day.back_by { not is_workable(leaving_at(day, minute), route) }
  } by {
    if last < minute <= day.back_by and is_workable(leaving_at(day, minute), route) {
      later = leaving_at(day, minute)
      starts = Timetable(later, route).visits.map(visit => visit.starts)
      times_are_a_plan(later, route)
      could_leave_sooner(day, later, route, starts, day.back_by)
    }
  }

  last
}

pub fn leaving_at(day: Day, minute: Minute) -> Day {
  proved require minute <= day.back_by

  Day { ..day, leaves_at: minute }
}

// Works back from her return, and puts off each visit as long as it can. Skipping just the waits
// wouldn't do, since a visit may have to move to a later period of its kitchen's.
fn latest_starts(day: Day, route: [Size], earliest: [Int], back_at: Minute) -> List<Int> {
  proved require is_back_by(day, route, earliest, back_at) and back_at <= day.back_by
  claim never panics
  claim is_back_by(day, route, result, back_at)
  claim every other: List<Int> {
    if is_back_by(day, route, other, back_at) { route.is_empty() or other[0] <= result[0] }
  }

  var starts: List<Int> = earliest, next = day.office, be_there_by: Int = back_at
  for at, stop in reverse route {
    invariant is_back_by(day, route, starts, back_at) and next == spot_of(day, route, at)
    invariant be_there_by == if at == route.size { back_at } else { starts[at] }
    invariant 0 <= be_there_by <= back_at
    invariant every other: List<Int> {
      if is_back_by(day, route, other, back_at) { at == route.size or other[at] <= be_there_by }
    }

    kitchen = day.restaurants[stop]
    limit = be_there_by - day.drive_minutes(kitchen.spot, next) - kitchen.visit_minutes
    prove every other: List<Int> {
      if is_back_by(day, route, other, back_at) {
        other[at] <= limit and kitchen.receives_at(other[at])
      }
    } by {
      leaves_time_for_next(day, route, other, back_at, at)
    }

    proof leaves_time_for_next(day, route, starts, back_at, at)
    start = kitchen.latest_start(limit) else panic("Its earliest start is soon enough.")
    spec before = starts
    starts[at] = start
    proof putting_off_keeps_hours(day, route, before, starts, back_at, at)
    (next, be_there_by) = (kitchen.spot, start)
  }

  starts
}

// Starting the visits at these times keeps all the hours, and has her back by this minute.
spec fn is_back_by(day: Day, route: [Size], starts: [Int], minute: Int) -> Bool {
  keeps_all_hours(day, route, starts) and arrival(day, route, starts, route.size) <= minute
}

proof fn leaves_time_for_next(day: Day, route: [Size], starts: [Int], back_at: Int, at: Size) {
  require is_back_by(day, route, starts, back_at) and at < route.size
  claim fits_before_next(day, route, starts, back_at, at)
}

spec fn fits_before_next(day: Day, route: [Size], starts: [Int], back_at: Int, at: Size) -> Bool {
  kitchen = day.restaurants[route[at]]
  next = if at + 1 == route.size { back_at } else { starts[at + 1] }
  (any period in kitchen.hours { period.from <= starts[at] <= period.until })
    and arrival(day, route, starts, at + 1) <= next
}

proof fn putting_off_keeps_hours(
  day: Day,
  route: [Size],
  before: [Int],
  after: [Int],
  back_at: Int,
  at: Size,
) {
  require is_back_by(day, route, before, back_at) and back_at <= day.back_by
  require at < route.size and after.size == before.size and after[at] >= before[at]
  require every stop in 0..route.size { stop == at or after[stop] == before[stop] }
  require fits_before_next(day, route, after, back_at, at)
  claim is_back_by(day, route, after, back_at)
}

// `starts` shows that she can leave this much later, and be back as soon.
proof fn only_waiting_changes(day: Day, later: Day, route: [Size], starts: [Int]) {
  require is_workable(day, route) and day.leaves_at <= later.leaves_at <= day.back_by
  require identical(later, leaving_at(day, later.leaves_at))
  require is_back_by(later, route, starts, Timetable(day, route).back_at)

  spec before = Timetable(day, route)
  spec after = Timetable(later, route)
  claim every visit in after.visits { starts_in_hours(day, visit) and not visit.is_late }
  claim after.back_at == before.back_at and after.driving() == before.driving()
  claim visiting_along(later, route) == visiting_along(day, route)

  // She can't be back sooner, since she could keep the same times after leaving at her earliest.
  times_are_a_plan(later, route)
  could_leave_sooner(day, later, route, after.visits.map(visit => visit.starts), after.back_at)
  same_drives(day, later, route, route.size + 1)
}

proof fn could_leave_sooner(day: Day, later: Day, route: [Size], starts: [Int], back_at: Int) {
  require day.leaves_at <= later.leaves_at <= day.back_by
  require identical(later, leaving_at(day, later.leaves_at))
  require is_back_by(later, route, starts, back_at)
  claim is_back_by(day, route, starts, back_at)
}

// Leaving later never makes a route work.
pub proof fn works_from_earliest(day: Day, route: [Size], minute: Minute) {
  require day.leaves_at <= minute <= day.back_by
  claim if is_workable(leaving_at(day, minute), route) { is_workable(day, route) }

  later = leaving_at(day, minute)
  if is_workable(later, route) {
    starts = Timetable(later, route).visits.map(visit => visit.starts)
    times_are_a_plan(later, route)
    could_leave_sooner(day, later, route, starts, day.back_by)
  }
}

proof fn times_are_a_plan(day: Day, route: [Size]) {
  require is_workable(day, route)

  spec times = Timetable(day, route)
  claim is_back_by(day, route, times.visits.map(visit => visit.starts), times.back_at)
}

proof fn same_drives(day: Day, other: Day, route: [Size], count: Int) {
  require other.office == day.office and other.minutes_per_block == day.minutes_per_block
  require other.restaurants == day.restaurants
  claim first_drives(other, route, count) == first_drives(day, route, count)

  if count > 0 { same_drives(day, other, route, count - 1) }
}

// The box changes no verdict, nor the times that a rejected trial is drawn with.
pub proof fn box_changes_no_verdict(day: Day, current: [Size], proposed: [Size]) {
  require is_route_of(day, current) and is_route_of(day, proposed)

  spec other = Day { ..day, leaves_later: not day.leaves_later }
  claim Timetable(other, proposed) == Timetable(day, proposed)
  claim judge(other, current, proposed) == judge(day, current, proposed)
}
