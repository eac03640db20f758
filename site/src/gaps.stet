// The room that a route has for one more stop. A full day has half a million trades, and this rules
// most of them out without working out their timetables.
import ./day { Day }
import ./drives { Drives, spot_at }
import ./timetable {
  Timetable, Visit, first_drives, follows_on, is_route_of, spot_of, starts_in_hours, time_after,
}
import ./verdict { is_workable }

// From just before the day to the end of its longest and latest visit.
type Time = Int where -1 <= it <= 2 * 24 * 60

// One drive of a route, between two places in the table of drives. She can't set out on it before
// `opens`, and can't keep the rest of the route's hours if she ends it after `closes`.
pub data Gap { from: Size, to: Size, opens: Time, closes: Time }

// There's a gap before each stop, and one after the last.
pub fn gaps_in(day: Day, drives: Drives, route: [Size]) -> List<Gap> {
  proved require identical(drives.day, day) and is_route_of(day, route)
  claim never panics
  claim are_gaps_of(day, route, result)

  office = day.restaurants.size
  var gaps = List.filled_by(route.size + 1, at => Gap {
    from: if at == 0 { office } else { route[at - 1] },
    to: if at == route.size { office } else { route[at] },
    opens: day.leaves_at,
    closes: day.back_by,
  })

  // After a visit that she's too late for, no gap opens until her day is over.
  for at, stop in route {
    kitchen = day.restaurants[stop]
    start = kitchen.earliest_start(gaps[at].opens + drives.between(gaps[at].from, stop))
    gaps[at + 1].opens = (start else day.back_by) + kitchen.visit_minutes
  }

  // Before a visit that can't start soon enough, every gap has closed before her day begins.
  for at, stop in reverse route {
    kitchen = day.restaurants[stop]
    leave_by = gaps[at + 1].closes - drives.between(stop, gaps[at + 1].to)
    gaps[at].closes = kitchen.latest_start(leave_by - kitchen.visit_minutes) else -1
  }

  gaps
}

pub fn Gap.has_room_for(self, day: Day, drives: Drives, restaurant: Size) -> Bool {
  proved require identical(drives.day, day) and restaurant < day.restaurants.size
  proved require @from <= day.restaurants.size and @to <= day.restaurants.size
  claim every start: Int {
    if admits(day, self, restaurant, start) { result }
  }

  kitchen = day.restaurants[restaurant]
  start = kitchen.earliest_start(@opens + drives.between(@from, restaurant)) else return false
  start + kitchen.visit_minutes + drives.between(restaurant, @to) <= @closes
}

// The minutes of driving that a stop here would add.
pub fn Gap.detour(self, drives: Drives, restaurant: Size) -> Int {
  proved require max(max(@from, @to), restaurant) <= drives.day.restaurants.size

  drives.between(@from, restaurant) + drives.between(restaurant, @to) - drives.between(@from, @to)
}

pub spec fn are_gaps_of(day: Day, route: [Size], gaps: [Gap]) -> Bool {
  is_route_of(day, route)
    and follow_route(day, route, gaps)
    and (every stop in 0..route.size { opens_soon_enough(day, route, gaps, stop) })
    and (every stop in 0..route.size { closes_late_enough(day, route, gaps, stop) })
}

// They're the route's drives, from when she leaves until she has to be back.
spec fn follow_route(day: Day, route: [Size], gaps: [Gap]) -> Bool {
  gaps.size == route.size + 1
    and gaps[0].opens == day.leaves_at
    and gaps[route.size].closes == day.back_by
    and every at, gap in gaps {
      gap.from == (if at == 0 { day.restaurants.size } else { route[at - 1] })
        and gap.to == (if at == route.size { day.restaurants.size } else { route[at] })
    }
}

// The gap after a stop is open by the end of any visit that she could make there.
spec fn opens_soon_enough(day: Day, route: [Size], gaps: [Gap], stop: Int) -> Bool {
  kitchen = day.restaurants[route[stop]]
  arrives = gaps[stop].opens + day.drive_minutes(spot_at(day, gaps[stop].from), kitchen.spot)
  every start: Int {
    if start >= arrives and kitchen.receives_at(start) {
      gaps[stop + 1].opens <= start + kitchen.visit_minutes
    }
  }
}

// The gap before a stop stays open for any visit there that leaves time for the rest.
spec fn closes_late_enough(day: Day, route: [Size], gaps: [Gap], stop: Int) -> Bool {
  kitchen = day.restaurants[route[stop]]
  drive = day.drive_minutes(kitchen.spot, spot_at(day, gaps[stop + 1].to))
  limit = gaps[stop + 1].closes - drive - kitchen.visit_minutes
  every start: Int {
    if start <= limit and kitchen.receives_at(start) { start <= gaps[stop].closes }
  }
}

// A visit that starts at this minute keeps its hours, and fits in the gap with both its drives.
spec fn admits(day: Day, gap: Gap, restaurant: Size, start: Int) -> Bool {
  kitchen = day.restaurants[restaurant]
  (any period in kitchen.hours { period.from <= start <= period.until })
    and gap.opens + day.drive_minutes(spot_at(day, gap.from), kitchen.spot) <= start
    and start + kitchen.visit_minutes + day.drive_minutes(kitchen.spot, spot_at(day, gap.to))
      <= gap.closes
}

// No stop that would keep all the hours is ruled out.
pub proof fn workable_stop_has_room(
  day: Day,
  drives: Drives,
  route: [Size],
  gaps: [Gap],
  at: Size,
  restaurant: Size,
  longer: [Size],
) {
  require identical(drives.day, day) and are_gaps_of(day, route, gaps)
  require adds_stop(route, at, restaurant, longer) and is_workable(day, longer)
  claim gaps[at].has_room_for(day, drives, restaurant)

  visits = Timetable(day, longer).visits
  gaps_open_in_time(day, route, gaps, at, restaurant, longer, visits, at)
  gaps_close_in_time(day, route, gaps, at, restaurant, longer, visits, at)
  prove admits(day, gaps[at], restaurant, visits[at].starts)
}

pub spec fn adds_stop(route: [Size], at: Size, restaurant: Size, longer: [Size]) -> Bool {
  at <= route.size
    and longer.size == route.size + 1
    and longer[at] == restaurant
    and (every stop in 0..at { longer[stop] == route[stop] })
    and (every stop in at..route.size { longer[stop + 1] == route[stop] })
}

// The visits are this route's, and keep all the hours.
spec fn are_in_time(day: Day, route: [Size], visits: [Visit]) -> Bool {
  is_route_of(day, route)
    and visits.size == route.size
    and (every i, visit in visits { visit.restaurant == route[i] and starts_in_hours(day, visit) })
    and (every i in 0..route.size { follows_on(day, visits, i) })
    and time_after(day, visits, route.size)
        + day.drive_minutes(spot_of(day, route, route.size - 1), day.office)
      <= day.back_by
}

proof fn gaps_open_in_time(
  day: Day,
  route: [Size],
  gaps: [Gap],
  at: Size,
  restaurant: Size,
  longer: [Size],
  visits: [Visit],
  gap: Int,
) {
  require are_gaps_of(day, route, gaps) and adds_stop(route, at, restaurant, longer)
  require are_in_time(day, longer, visits) and 0 <= gap <= at
  claim gaps[gap].opens <= time_after(day, visits, gap)

  if gap == 0 { return }
  gaps_open_in_time(day, route, gaps, at, restaurant, longer, visits, gap - 1)
  prove day.restaurants[route[gap - 1]].receives_at(visits[gap - 1].starts)
}

proof fn gaps_close_in_time(
  day: Day,
  route: [Size],
  gaps: [Gap],
  at: Size,
  restaurant: Size,
  longer: [Size],
  visits: [Visit],
  gap: Int,
) {
  decreases route.size - gap
  require are_gaps_of(day, route, gaps) and adds_stop(route, at, restaurant, longer)
  require are_in_time(day, longer, visits) and at <= gap <= route.size
  claim visits[gap].leaves
      + day.drive_minutes(spot_of(day, longer, gap), spot_at(day, gaps[gap].to))
    <= gaps[gap].closes

  if gap == route.size { return }
  gaps_close_in_time(day, route, gaps, at, restaurant, longer, visits, gap + 1)
  prove day.restaurants[route[gap]].receives_at(visits[gap + 1].starts)
}

// A stop changes no drive but the one that it breaks in two.
pub proof fn stop_adds_its_detour(
  day: Day,
  route: [Size],
  at: Size,
  restaurant: Size,
  longer: [Size],
  count: Int,
) {
  require adds_stop(route, at, restaurant, longer) and 0 <= count <= route.size + 1

  spec (from, stop, to) =
    (spot_of(day, route, at - 1), spot_of(day, longer, at), spot_of(day, route, at))
  claim if count <= at {
    first_drives(day, longer, count) == first_drives(day, route, count)
  }

  claim if count > at {
    first_drives(day, longer, count + 1) + day.drive_minutes(from, to)
      == first_drives(day, route, count)
        + day.drive_minutes(from, stop)
        + day.drive_minutes(stop, to)
  }

  if count > 0 {
    stop_adds_its_detour(day, route, at, restaurant, longer, count - 1)
  }
}
