// Works out when she arrives everywhere on a route, and whether that keeps everyone's hours.
import ./clock { Minute }
import ./day { Day, DriveLength, Spot, longest_drive, max_restaurants }

// `restaurant` is a position in the day's list, and `drive` is the minutes that it took to get
// there. A late visit is timed as if it started on arrival, so that the rest can still be drawn.
pub data Visit {
  restaurant: Size,
  drive: DriveLength,
  arrives: Int,
  starts: Int,
  leaves: Int,
  is_late: Bool,
}

pub data Timetable { leaves_at: Minute, visits: List<Visit>, drive_back: DriveLength, back_at: Int }
  where visits.size <= max_restaurants

pub fn Timetable.new(day: Day, route: [Size]) -> Timetable {
  proved require is_route_of(day, route)
  claim never panics
  claim result.leaves_at == day.leaves_at and result.visits.size == route.size
  claim every i, visit in result.visits { visit.restaurant == route[i] }

  // She's never in two places at once, and no drive or visit is cut short.
  claim every i in 0..route.size { follows_on(day, result.visits, i) }
  claim result.drive_back
    == day.drive_minutes(spot_after(day, result.visits, route.size), day.office)
  claim result.back_at == time_after(day, result.visits, route.size) + result.drive_back

  claim every visit in result.visits { is_marked_fairly(day, visit) }
  claim every visit in result.visits { waits_no_longer_than_needed(day, visit) }
  claim result.driving() == driving_along(day, route)

  // Her waiting is all the time that she's out, and neither driving nor visiting.
  claim result.waiting()
    == result.back_at - result.leaves_at - result.driving() - visiting_along(day, route)

  // If she could keep all the hours on this route by any choice of times, these times keep them,
  // and have her back no later.
  claim every starts: List<Int> {
    if keeps_all_hours(day, route, starts) {
      result.back_at <= arrival(day, route, starts, route.size) <= day.back_by
        and every visit in result.visits { not visit.is_late }
    }
  } by {
    no_plan_is_earlier(day, route, result.visits, starts, route.size)
  }

  var visits = List<Visit>(), spot = day.office, now: Int = day.leaves_at
  for done, restaurant in route {
    invariant spot == spot_after(day, visits, done) and now == time_after(day, visits, done)
    invariant every i in 0..done { follows_on(day, visits, i) }
    invariant 0 <= now <= day.leaves_at + done * (longest_drive + 2 * 24 * 60)
    invariant spot == spot_of(day, route, done - 1)
    invariant visits.sum(visit => visit.drive) == first_drives(day, route, done)
    invariant visits.sum(visit => visit.starts - visit.arrives)
      == now - day.leaves_at - first_drives(day, route, done) - visiting_along(day, route[..done])

    visit = next_visit(day, spot, now, restaurant)
    (spot, now) = (day.restaurants[restaurant].spot, visit.leaves)
    visits.push(visit)
  }

  drive_back = day.drive_minutes(spot, day.office)
  Timetable { leaves_at: day.leaves_at, visits, drive_back, back_at: now + drive_back }
}

fn next_visit(day: Day, from: Spot, now: Int, restaurant: Size) -> Visit {
  claim is_marked_fairly(day, result)
  claim waits_no_longer_than_needed(day, result)

  kitchen = day.restaurants[restaurant]
  drive = day.drive_minutes(from, kitchen.spot)
  arrives = now + drive
  permitted = kitchen.earliest_start(arrives)
  starts = permitted else arrives
  leaves = starts + kitchen.visit_minutes
  Visit { restaurant, drive, arrives, starts, leaves, is_late: permitted is none }
}

// The minutes of driving, from the office and back to it.
pub fn Timetable.driving(self) -> Int { @visits.sum(visit => visit.drive) + @drive_back }

pub fn Timetable.waiting(self) -> Int { @visits.sum(visit => visit.starts - visit.arrives) }

// Its stops are this day's restaurants, and there are no more of them than the day has.
pub spec fn is_route_of(day: Day, route: [Size]) -> Bool {
  route.size <= day.restaurants.size
    and every restaurant in route { restaurant < day.restaurants.size }
}

// What a route's driving means: the drive to each stop and the drive back, whatever the hours.
pub spec fn driving_along(day: Day, route: [Size]) -> Int {
  first_drives(day, route, route.size + 1)
}

pub spec fn visiting_along(day: Day, route: [Size]) -> Int {
  route.sum(stop => day.restaurants[stop].visit_minutes)
}

// The minutes that a route's first `count` drives take.
pub spec fn first_drives(day: Day, route: [Size], count: Int) -> Int {
  claim 0 <= result <= max(count, 0) * longest_drive

  if count <= 0 { return 0 }
  first_drives(day, route, count - 1)
    + day.drive_minutes(spot_of(day, route, count - 2), spot_of(day, route, count - 1))
}

// Before the first stop and after the last, she's at the office.
pub spec fn spot_of(day: Day, route: [Size], stop: Int) -> Spot {
  if 0 <= stop < route.size and route[stop] < day.restaurants.size {
    day.restaurants[route[stop]].spot
  } else {
    day.office
  }
}

pub spec fn starts_in_hours(day: Day, visit: Visit) -> Bool {
  visit.restaurant < day.restaurants.size
    and any period in day.restaurants[visit.restaurant].hours {
      period.from <= visit.starts <= period.until
    }
}

// A visit is only called late if waiting couldn't help, and any other starts in permitted hours.
spec fn is_marked_fairly(day: Day, visit: Visit) -> Bool {
  if not visit.is_late { return starts_in_hours(day, visit) }
  visit.restaurant < day.restaurants.size
    and every period in day.restaurants[visit.restaurant].hours { period.until < visit.arrives }
}

// She couldn't have started at any minute of her wait. A late visit has no wait at all.
spec fn waits_no_longer_than_needed(day: Day, visit: Visit) -> Bool {
  if visit.is_late { return visit.starts == visit.arrives }
  visit.restaurant < day.restaurants.size
    and every period in day.restaurants[visit.restaurant].hours {
      period.until < visit.arrives or visit.starts <= max(visit.arrives, period.from)
    }
}

// Whether she could start a route's visits at these times, and be back by the end of her day. They
// needn't be the times that the page would choose.
pub spec fn keeps_all_hours(day: Day, route: [Size], starts: [Int]) -> Bool {
  starts.size == route.size
    and route.all(restaurant => restaurant < day.restaurants.size)
    and arrival(day, route, starts, route.size) <= day.back_by
    and every stop, start in starts {
      start >= arrival(day, route, starts, stop)
        and any period in day.restaurants[route[stop]].hours {
          period.from <= start <= period.until
        }
    }
}

// When those times get her to a stop, or after the last one to the office.
pub spec fn arrival(day: Day, route: [Size], starts: [Int], stop: Int) -> Int {
  drive = day.drive_minutes(spot_of(day, route, stop - 1), spot_of(day, route, stop))
  if stop == 0 { return day.leaves_at + drive }
  starts[stop - 1] + day.restaurants[route[stop - 1]].visit_minutes + drive
}

// The visit at `i` comes a full drive after the one before, and lasts its full length.
pub spec fn follows_on(day: Day, visits: [Visit], i: Int) -> Bool {
  visit = visits[i]
  visit.restaurant < day.restaurants.size
    and visit.drive
      == day.drive_minutes(spot_after(day, visits, i), day.restaurants[visit.restaurant].spot)
    and visit.arrives == time_after(day, visits, i) + visit.drive
    and visit.starts >= visit.arrives
    and visit.leaves == visit.starts + day.restaurants[visit.restaurant].visit_minutes
}

// Where she is after the first `count` visits.
spec fn spot_after(day: Day, visits: [Visit], count: Int) -> Spot {
  if count == 0 { day.office } else { day.restaurants[visits[count - 1].restaurant].spot }
}

// When she's free after the first `count` visits.
pub spec fn time_after(day: Day, visits: [Visit], count: Int) -> Int {
  if count == 0 { day.leaves_at } else { visits[count - 1].leaves }
}

// By starting each visit as soon as she may, she's never behind any other plan for the same route.
proof fn no_plan_is_earlier(day: Day, route: [Size], visits: [Visit], starts: [Int], count: Int) {
  require keeps_all_hours(day, route, starts) and 0 <= count <= route.size
  require visits.size == route.size and every i, visit in visits { visit.restaurant == route[i] }
  require every i in 0..route.size { follows_on(day, visits, i) }
  require every visit in visits { is_marked_fairly(day, visit) }
  require every visit in visits { waits_no_longer_than_needed(day, visit) }
  claim every i in 0..count { not visits[i].is_late and visits[i].starts <= starts[i] }

  if count > 0 { no_plan_is_earlier(day, route, visits, starts, count - 1) }
}
