// Short ways for tests to describe a day.
import ./clock { Minute }
import ./day { Day, East, North, Period, Restaurant, Spot, VisitLength }
import ./reading
import ./saved { Saved }
import ./search { Search }

pub fn at(time: Str) -> Minute { clock.parse(time) else panic("That isn't a time.") }

// `hours` is written as "08:00-10:00 14:00-15:30".
pub fn kitchen(
  name: Str,
  east: East,
  north: North,
  hours: Str = "00:00-23:59",
  visit_minutes: VisitLength = 10,
) -> Restaurant {
  periods = hours.words().list().map(word => Period { from: at(word[..5]), until: at(word[6..]) })
  Restaurant { name, spot: Spot { east, north }, visit_minutes, hours: periods }
}

// The office and three restaurants are at the corners of a rectangle. Its sides take 6 and 8
// minutes to drive, and its diagonals 10. Going round from 08:00, she'd reach the Cafe at 08:40.
pub fn rectangle(
  bakery: Str = "00:00-23:59",
  grill: Str = "00:00-23:59",
  cafe: Str = "00:00-23:59",
) -> Day {
  Day {
    office: Spot { east: 2, north: 2 },
    restaurants: [
      kitchen("Bakery", 5, 2, hours: bakery),
      kitchen("Grill", 5, 6, hours: grill),
      kitchen("Cafe", 2, 6, hours: cafe),
    ],
  }
}

// The search makes three trials on it, and keeps them all.
pub fn small_day() -> Day {
  rectangle(bakery: "08:00-16:00", grill: "08:00-16:00", cafe: "08:00-16:00")
}

// The rectangle's search, after which she has gone back and made a version of her own.
pub fn with_her_own_version() -> Saved {
  var search = Search(rectangle())
  search.finish()
  _ = search.try_own(1, :insert(2, 1))
  Saved(search, search.trials.size)
}

// The day with the restaurants of these names due.
pub fn with_due(day: Day, names: [Str]) -> Day {
  Day {
    ..day,
    restaurants: day.restaurants.map(it => Restaurant { ..it, is_due: names.has(it.name) }),
  }
}

// Only one of the three can be visited.
pub fn narrow_day() -> Day {
  Day {
    office: Spot { east: 2, north: 2 },
    restaurants: [
      kitchen("Bakery", 5, 2, hours: "08:00-08:30", visit_minutes: 60),
      kitchen("Grill", 5, 6, hours: "08:00-08:30", visit_minutes: 60),
      kitchen("Cafe", 2, 10, hours: "08:00-08:30", visit_minutes: 60),
    ],
  }
}

// The Cafe only fits if it comes first, and the Bakery second.
pub fn morning_day() -> Day {
  Day {
    office: Spot { east: 2, north: 2 },
    restaurants: [
      kitchen("Bakery", 5, 2, hours: "08:00-10:00", visit_minutes: 60),
      kitchen("Grill", 5, 6, hours: "08:00-16:00", visit_minutes: 60),
      kitchen("Cafe", 2, 10, hours: "08:00-08:30", visit_minutes: 60),
    ],
  }
}

// The Canteen is nearest, and leaves no time for any other.
pub fn long_day() -> Day {
  canteen = kitchen("Canteen", 3, 2, hours: "08:00-16:00", visit_minutes: 520)
  Day { ..small_day(), restaurants: [canteen] + small_day().restaurants }
}

// From 08:00 she waits 220 minutes, none of them at her first stop.
pub fn noon_day() -> Day {
  Day {
    office: Spot { east: 2, north: 2 },
    restaurants: [
      kitchen("Bakery", 5, 2, hours: "08:00-12:30", visit_minutes: 30),
      kitchen("Grill", 5, 6, hours: "12:00-15:00", visit_minutes: 30),
      kitchen("Cafe", 2, 6, hours: "13:00-15:00", visit_minutes: 30),
    ],
  }
}

// The route of each trial of a stored round.
pub fn routes_tried(text: Str) -> List<List<Size>> {
  round = reading.from_storage(text) else return []
  round.replay().trials.map(trial => trial.order.route)
}
