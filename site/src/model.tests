// A plain model to compare the search and the page with, and days to try them on.
import random
import ./day { Day, Period, Restaurant, Spot }

// A slow and plain account of a route, which shares no code with the page's. It gives the minutes
// of driving, or none if the route breaks anyone's hours.
pub fn model_driving(day: Day, route: [Size]) -> Int? {
  model_round(day, route, day.leaves_at).map(round => round.driving)
}

data Round { driving: Int, waiting: Int, back_at: Int }

fn model_round(day: Day, route: [Size], leaves_at: Int) -> Round? {
  var now = leaves_at, waiting = 0, driving = 0, spot = day.office
  for stop in route {
    kitchen = day.restaurants[stop]
    now += model_drive(day, spot, kitchen.spot)
    driving += model_drive(day, spot, kitchen.spot)
    while not kitchen.hours.any(period => period.from <= now and now <= period.until) {
      now += 1
      waiting += 1
      if now > day.back_by { return none }
    }

    now += kitchen.visit_minutes
    spot = kitchen.spot
  }

  home = model_drive(day, spot, day.office)
  if now + home > day.back_by { return none }
  Round { driving: driving + home, waiting, back_at: now + home }
}

// Tries every minute of her day, for the least waiting that has her back at the same time.
pub fn model_departure(day: Day, route: [Size]) -> Int {
  var best = model_round(day, route, day.leaves_at) else panic("The route keeps the hours.")
  var leaves_at: Int = day.leaves_at
  for minute in day.leaves_at..=day.back_by {
    round = model_round(day, route, minute) else continue
    if round.back_at == best.back_at and round.waiting < best.waiting {
      (best, leaves_at) = (round, minute)
    }
  }

  leaves_at
}

// The last minute of her day at which she could leave, and fit this restaurant in somewhere.
pub fn model_leave_by(day: Day, route: [Size], restaurant: Size) -> Int? {
  routes = with_one_more(route, [restaurant])
  for minute in reverse day.leaves_at..=day.back_by {
    if routes.any(longer => model_round(day, longer, minute) is not none) { return minute }
  }

  none
}

pub fn model_drive(day: Day, a: Spot, b: Spot) -> Int {
  blocks = F64((a.east - b.east).pow(2) + (a.north - b.north).pow(2)).sqrt()
  (blocks * F64(day.minutes_per_block)).ceil().to_int() else panic("It's a small number.")
}

// The due stops, and then all the stops.
pub fn model_stops(day: Day, route: [Size]) -> (Int, Int) {
  (route.count(stop => day.restaurants[stop].is_due), route.size)
}

// The route after the best trade that counts, if only these restaurants may be put on.
pub fn model_trade(day: Day, route: [Size], among: [Size]) -> List<Size>? {
  var found = List<(Int, Int, Int, List<Size>)>()
  for off in route {
    for with_one in with_one_more(route.filter(stop => stop != off), among) {
      for traded in [with_one] + with_one_more(with_one, among) {
        (due, stops) = model_stops(day, traded)
        if (due, stops) <= model_stops(day, route) { continue }
        found.push((-due, -stops, model_driving(day, traded) else continue, traded))
      }
    }
  }

  found.min().map(best => best.3)
}

fn with_one_more(route: [Size], among: [Size]) -> List<List<Size>> {
  var routes = List<List<Size>>()
  for stop in among.filter(other => not route.has(other)) {
    for at in 0..=route.size { routes.push(route[..at] + [stop] + route[at..]) }
  }

  routes
}

// The same day with a drawn share of its restaurants due, from none to all.
pub fn with_some_due(day: Day, seed: u32) -> Day {
  var dice = random.new(seed), marked = day
  fifths = dice.below(6)
  for edit restaurant in marked.restaurants { restaurant.is_due = dice.below(5) < fifths }
  marked
}

// Generated Days rarely have a workable route, so this makes ones that are more like real days.
pub fn likely_day(seed: u32, count: Size) -> Day {
  var dice = random.new(seed), restaurants = List<Restaurant>()
  for number in 0..count {
    var hours = List<Period>()
    for _ in 0..=dice.below(2) {
      from = 7 * 60 + dice.below(7 * 60)
      hours.push(Period { from, until: from + dice.below(5 * 60) })
    }

    spot = Spot { east: dice.below(25), north: dice.below(19) }
    restaurants.push(Restaurant {
      name: "{number}",
      spot,
      visit_minutes: 1 + dice.below(30),
      hours,
    })
  }

  Day {
    office: Spot { east: dice.below(25), north: dice.below(19) },
    leaves_at: 7 * 60 + dice.below(2 * 60),
    back_by: 12 * 60 + dice.below(7 * 60),
    minutes_per_block: 1 + dice.below(4),
    restaurants,
  }
}
