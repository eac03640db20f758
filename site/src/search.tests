import random
import ./day { Period, Restaurant, Spot }
import ./helpers { rectangle }

fn finished(day: Day) -> Search {
  var search = Search(day)
  search.finish()
  search
}

test "stops go in one by one, where they add least driving" {
  search = finished(rectangle())
  expect search.versions.map(version => version.order.route) == [[], [0], [1, 0], [2, 1, 0]]
  expect search.versions.map(version => version.driving) == [0, 12, 24, 28]
}

test "a restaurant that can't be reached in time stays unplaced" {
  search = finished(rectangle(grill: "07:00-08:09"))
  expect search.versions[search.newest()].order.unplaced == [1]
}

test "a day with no restaurants has nothing to try" { expect Search(Day {}).is_finished() }

// A slow and plain account of a route, which shares no code with the page's. It gives the minutes
// of driving, or none if the route breaks anyone's hours.
fn model_driving(day: Day, route: [Size]) -> Int? {
  var now: Int = day.leaves_at, driving = 0, spot = day.office
  for stop in route {
    kitchen = day.restaurants[stop]
    now += model_drive(day, spot, kitchen.spot)
    driving += model_drive(day, spot, kitchen.spot)
    while not kitchen.hours.any(period => period.from <= now and now <= period.until) {
      now += 1
      if now > day.back_by { return none }
    }

    now += kitchen.visit_minutes
    spot = kitchen.spot
  }

  home = model_drive(day, spot, day.office)
  if now + home > day.back_by { none } else { driving + home }
}

fn model_drive(day: Day, a: Spot, b: Spot) -> Int {
  blocks = F64((a.east - b.east).pow(2) + (a.north - b.north).pow(2)).sqrt()
  (blocks * F64(day.minutes_per_block)).ceil().to_int() else panic("It's a small number.")
}

// The driving of every workable route that has one more stop.
fn model_insertions(day: Day, order: Order) -> List<Int> {
  var found = List<Int>()
  for stop in order.unplaced {
    for at in 0..=order.route.size {
      found.push(model_driving(day, order.route[..at] + [stop] + order.route[at..]) else continue)
    }
  }

  found
}

// The driving of every workable route that's one reversal or one moved visit away.
fn model_neighbors(day: Day, route: [Size]) -> List<Int> {
  var routes = List<List<Size>>()
  for start in 0..route.size {
    for end in start + 2..=route.size {
      (before, after) = (route[..start], route[end..])
      routes.push(before + route[start..end].reversed() + after)
      routes.push(before + route[start + 1..end] + [route[start]] + after)
      routes.push(before + [route[end - 1]] + route[start..end - 1] + after)
    }
  }

  routes.filter_map(other => model_driving(day, other))
}

// Generated Days rarely have a workable route, so this makes ones that are more like real days.
fn likely_day(seed: u32, count: Size) -> Day {
  var dice = random.new(seed), restaurants = List<Restaurant>()
  for number in 0..count {
    var hours = List<Period>()
    for _ in 0..=dice.below(2) {
      from = 7 * 60 + dice.below(7 * 60)
      hours.push(Period { from, until: from + dice.below(5 * 60) })
    }

    spot = Spot { east: dice.below(25), north: dice.below(19) }
    restaurants.push(Restaurant {
      name: "{number}",
      spot,
      visit_minutes: 1 + dice.below(30),
      hours,
    })
  }

  Day { restaurants }
}

type Few = Int where 0 <= it <= 9

test "every trial and version agrees with a plain model" (seed: u32, count: Few) {
  day = likely_day(seed, count)
  search = finished(day)
  for trial in search.trials {
    expected: Int? = if trial.verdict == :kept { trial.driving } else { none }
    expect model_driving(day, trial.order.route) == expected
    expect trial.move is :insert(_, _) or trial.driving < search.versions[trial.against].driving
  }

  for version in search.versions[1..] {
    parent = search.versions[version.parent]
    if version.order.route.size > parent.order.route.size {
      expect model_insertions(day, parent.order).min() == version.driving
    }
  }

  last = search.versions[search.newest()]
  expect model_insertions(day, last.order).is_empty()
  expect model_neighbors(day, last.order.route).all(driving => driving >= last.driving)
}

test "nothing is reordered until no more stops will go in" (seed: u32) {
  day = likely_day(seed, 8)
  search = finished(day)
  first = search.trials.first_where(trial => trial.move is not :insert(_, _)) else return
  expect model_insertions(day, search.versions[first.against].order).is_empty()
}
