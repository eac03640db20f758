// What the inspector enters: where the restaurants are, and when each can receive her.
import json { Json }
import ./clock { Minute }

// The grid's size, in blocks.
pub const grid_width = 24
pub const grid_height = 18

// The search tries more orders with every restaurant, and this many still finish in a moment.
pub const max_restaurants = 30

// The minutes from one corner of the grid to the opposite one, at the slowest pace.
pub const longest_drive = 900

pub type East = Int where 0 <= it <= grid_width, "Enter a number from 0 to 24."
pub type North = Int where 0 <= it <= grid_height, "Enter a number from 0 to 18."
pub type VisitLength = Int where 1 <= it <= 1440, "Enter from 1 to 1440 minutes."
pub type Pace = Int where 1 <= it <= 30, "Enter from 1 to 30 minutes."
pub type DriveLength = Int where 0 <= it <= longest_drive

// A corner of the grid.
pub data Spot is Json { east: East, north: North }

pub fn Spot.clamped(east: Int, north: Int) -> Spot {
  Spot { east: east.clamp(0, grid_width), north: north.clamp(0, grid_height) }
}

// A period in which a visit may start. It includes both of its ends.
pub data Period is Json { from: Minute, until: Minute } where from <= until

// The periods in `hours` may be in any order, and may overlap.
pub data Restaurant {
  name: Text,
  spot: Spot,
  visit_minutes: VisitLength,
  hours: List<Period>,
  is_due: Bool = false,
}

// A round with nothing due is saved just as it was before anything could be.
pub Restaurant is Json { omits_defaults = true }

// If she `leaves_later` to cut her waiting, `leaves_at` is the earliest that she can leave.
pub data Day is Json {
  office: Spot = Spot { east: 12, north: 9 },
  leaves_at: Minute = 8 * 60,
  back_by: Minute = 17 * 60,
  minutes_per_block: Pace = 2,
  restaurants: List<Restaurant> = [],
  leaves_later: Bool = false,
} where leaves_at <= back_by and restaurants.size <= max_restaurants

// Whether a visit may start at this minute.
pub fn Restaurant.receives_at(self, minute: Int) -> Bool {
  @hours.any(period => period.from <= minute <= period.until)
}

// The first minute at which a visit can start if she arrives at this one, or none if she's too
// late.
pub fn Restaurant.earliest_start(self, arrival: Int) -> Int? {
  claim if result is some(start) { start >= arrival and @receives_at(start) }
  claim every minute: Int {
    if minute >= arrival and @receives_at(minute) { result is some(start) and start <= minute }
  }

  var earliest: Int? = none
  for period in @hours {
    if arrival > period.until { continue }
    start = max(arrival, period.from)
    earliest = min(start, earliest else start)
  }

  earliest
}

// The last minute up to this one at which a visit can start, or none if there isn't one.
pub fn Restaurant.latest_start(self, limit: Int) -> Int? {
  claim if result is some(start) { start <= limit and @receives_at(start) }
  claim every minute: Int {
    if minute <= limit and @receives_at(minute) { result is some(start) and start >= minute }
  }

  var latest: Int? = none
  for period in @hours {
    if limit < period.from { continue }
    start = min(limit, period.until)
    latest = max(start, latest else start)
  }

  latest
}

// The last minute at which a visit may start.
pub fn Restaurant.last_start(self) -> Int {
  claim @hours.is_empty() or @receives_at(result)
  claim every period in @hours { period.until <= result }

  @hours.map(period => period.until).max() else 0
}

pub fn Restaurant.hours_text(self) -> Text {
  @hours.map(period => "{clock.time(period.from)}–{clock.time(period.until)}").join(", ")
}

// A restaurant is known by its position in the day's list.
pub fn Day.is_due(self, restaurant: Size) -> Bool {
  claim result == (restaurant < @restaurants.size and @restaurants[restaurant].is_due)

  @restaurants.get(restaurant) is some(found) and found.is_due
}

pub fn Day.count_due(self, among: [Size]) -> Int { among.count(restaurant => @is_due(restaurant)) }

pub fn Day.are_all_due(self, among: [Size]) -> Bool {
  claim result == (@count_due(among) == among.size)

  among.all(restaurant => @is_due(restaurant))
}

pub fn Day.has_any_due(self) -> Bool { @restaurants.any(restaurant => restaurant.is_due) }

// Each drive is a straight line, and its time is rounded up to a whole minute.
pub fn Day.drive_minutes(self, from: Spot, to: Spot) -> DriveLength {
  // The exact time is a square root, so these compare squares.
  spec blocks_squared = square(to.east - from.east) + square(to.north - from.north)
  spec exact_squared = blocks_squared * square(@minutes_per_block)
  claim square(result) >= exact_squared
  claim result == 0 or square(result - 1) < exact_squared
  claim never panics

  across = (to.east - from.east) * @minutes_per_block
  up = (to.north - from.north) * @minutes_per_block
  squared = across * across + up * up
  root = squared.isqrt()
  if root * root == squared { root } else { root + 1 }
}

spec fn square(number: Int) -> Int { number * number }

// Something that stands on the grid. A restaurant is known by its position in the day's list.
pub type Place = office | restaurant(Size)

// No restaurant shares a corner with another, or with the office.
pub fn Day.has_separate_corners(self) -> Bool {
  every later, restaurant in @restaurants {
    restaurant.spot != @office
      and every earlier in 0..later { @restaurants[earlier].spot != restaurant.spot }
  }
}

// Each restaurant has its own name and its own corner.
pub fn can_be_told_apart(day: Day) -> Bool {
  day.has_separate_corners() and every later, restaurant in day.restaurants {
    every earlier in 0..later { day.restaurants[earlier].name != restaurant.name }
  }
}

pub fn Day.place_at(self, spot: Spot) -> Place? {
  if spot == @office { return :office }
  :restaurant(try @restaurants.find_where(restaurant => restaurant.spot == spot))
}

pub fn Day.spot_of(self, place: Place) -> Spot {
  match place {
    :office => @office
    :restaurant(position) => @restaurants[position].spot
  }
}

// The day with a place moved to another corner, or none if something else is there.
pub fn Day.moving(self, place: Place, to: Spot) -> Day? {
  claim if @has_separate_corners() and result is some(after) { after.has_separate_corners() }
  claim if to != @office and @restaurants.all(other => other.spot != to) { result is not none }

  // That place is on the new corner, and nothing else has changed.
  claim if result is some(after) {
    after == Day {
      ..self,
      office: if place == :office { to } else { @office },
      restaurants: after.restaurants,
    }
      and after.restaurants.size == @restaurants.size
      and every i, was in @restaurants {
        after.restaurants[i]
          == if place == :restaurant(i) { Restaurant { ..was, spot: to } } else { was }
      }
  }

  if @place_at(to) is some(occupant) and occupant != place { return none }
  var moved = self
  match place {
    :office => moved.office = to
    :restaurant(position) => moved.restaurants[position].spot = to
  }

  moved
}

// The day without this restaurant, or none if it has none that's just the same.
pub fn Day.without(self, seen: Restaurant) -> Day? {
  claim (result is not none) == @restaurants.has(seen)
  claim if result is some(after) {
    after == Day { ..self, restaurants: after.restaurants } and every other: Restaurant {
      after.restaurants.has(other) == (@restaurants.has(other) and other != seen)
    }
  }

  if not @restaurants.has(seen) { return none }
  Day { ..self, restaurants: @restaurants.filter(other => other != seen) }
}

// All that a search depends on, which is neither the names nor whether she leaves later.
pub fn Day.as_searched(self) -> Day {
  restaurants = @restaurants.map(restaurant => Restaurant { ..restaurant, name: "" })
  Day { ..self, restaurants, leaves_later: false }
}

// Where each restaurant is, and then the office.
pub fn Day.spots(self) -> List<Spot> { @restaurants.map(restaurant => restaurant.spot) + [@office] }

// An empty corner, to suggest for a new restaurant.
pub fn Day.free_spot(self) -> Spot {
  for north in 1..grid_height by 3 {
    for east in 3..grid_width by 3 {
      if @place_at(Spot { east, north }) is none { return Spot { east, north } }
    }
  }

  panic("Those are more corners than a day has places.")
}
