// Short ways for tests to describe a day.
import ./clock { Minute }
import ./day { East, North, Period, Restaurant, Spot, VisitLength }

pub fn at(time: Str) -> Minute { clock.parse(time) else panic("That isn't a time.") }

// `hours` is written as "08:00-10:00 14:00-15:30".
pub fn kitchen(
  name: Str,
  east: East,
  north: North,
  hours: Str = "00:00-23:59",
  visit_minutes: VisitLength = 10,
) -> Restaurant {
  periods = hours.words().list().map(word => Period { from: at(word[..5]), until: at(word[6..]) })
  Restaurant { name, spot: Spot { east, north }, visit_minutes, hours: periods }
}
