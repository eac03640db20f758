// When she leaves the office for an accepted route. The search never looks here, and always plans
// from her earliest time.
import ./day { Day }
import ./timetable { Timetable }

// The times that she's given for a route that keeps all the hours.
pub fn times_for(day: Day, route: [Size]) -> Timetable {
  earliest = Timetable(day, route)
  if not day.leaves_later { return earliest }
  Timetable(Day { ..day, leaves_at: latest_departure(day, route, earliest.back_at) }, route)
}

// Works back from her return, and starts each visit as late as it can. Putting off just the first
// wait wouldn't do, since a visit may have to move to a later period of its kitchen's.
fn latest_departure(day: Day, route: [Size], back_at: Int) -> Int {
  var next = day.office, be_there_by = back_at
  for stop in reverse route {
    kitchen = day.restaurants[stop]
    limit = be_there_by - day.drive_minutes(kitchen.spot, next) - kitchen.visit_minutes
    be_there_by = kitchen.latest_start(limit) else panic("Her earliest start is soon enough.")
    next = kitchen.spot
  }

  be_there_by - day.drive_minutes(day.office, next)
}
