// The room that a route has for one more stop. A full day has half a million trades, and this rules
// most of them out without working out their timetables.
import ./day { Day }
import ./drives { Drives }

// One drive of a route, between two places in the table of drives. She can't set out on it before
// `opens`, and can't keep the rest of the route's hours if she ends it after `closes`.
pub data Gap { from: Size, to: Size, opens: Int, closes: Int }

// There's a gap before each stop, and one after the last.
pub fn gaps_in(day: Day, drives: Drives, route: [Size]) -> List<Gap> {
  office = day.restaurants.size
  var gaps = List.filled_by(route.size + 1, at => Gap {
    from: if at == 0 { office } else { route[at - 1] },
    to: if at == route.size { office } else { route[at] },
    opens: day.leaves_at,
    closes: day.back_by,
  })

  // After a visit that she's too late for, no gap opens until her day is over.
  for at, stop in route {
    kitchen = day.restaurants[stop]
    start = kitchen.earliest_start(gaps[at].opens + drives.between(gaps[at].from, stop))
    gaps[at + 1].opens = (start else day.back_by) + kitchen.visit_minutes
  }

  // Before a visit that can't start soon enough, every gap has closed before her day begins.
  for at, stop in reverse route {
    kitchen = day.restaurants[stop]
    leave_by = gaps[at + 1].closes - drives.between(stop, gaps[at + 1].to)
    gaps[at].closes = kitchen.latest_start(leave_by - kitchen.visit_minutes) else -1
  }

  gaps
}

pub fn Gap.has_room_for(self, day: Day, drives: Drives, restaurant: Size) -> Bool {
  kitchen = day.restaurants[restaurant]
  start = kitchen.earliest_start(@opens + drives.between(@from, restaurant)) else return false
  start + kitchen.visit_minutes + drives.between(restaurant, @to) <= @closes
}

// The minutes of driving that a stop here would add.
pub fn Gap.detour(self, drives: Drives, restaurant: Size) -> Int {
  drives.between(@from, restaurant) + drives.between(restaurant, @to) - drives.between(@from, @to)
}
