import ./helpers { rectangle }
import ./model { likely_day, model_driving, with_some_due }

fn finished(day: Day) -> Search {
  var search = Search(day)
  search.finish()
  search
}

test "stops go in one by one, where they add least driving" {
  search = finished(rectangle())
  expect search.versions.map(version => version.order.route) == [[], [0], [1, 0], [2, 1, 0]]
  expect search.versions.map(version => version.driving) == [0, 12, 24, 28]
}

test "a restaurant that can't be reached in time stays unplaced" {
  search = finished(rectangle(grill: "07:00-08:09"))
  expect search.versions[search.newest()].order.unplaced == [1]
}

test "a day with no restaurants has nothing to try" { expect Search(Day {}).is_finished() }

// The driving of every workable route that has one more stop.
fn model_insertions(day: Day, order: Order) -> List<Int> {
  var found = List<Int>()
  for stop in order.unplaced {
    for at in 0..=order.route.size {
      found.push(model_driving(day, order.route[..at] + [stop] + order.route[at..]) else continue)
    }
  }

  found
}

// The driving of every workable route that's one reversal or one moved visit away.
fn model_neighbors(day: Day, route: [Size]) -> List<Int> {
  var routes = List<List<Size>>()
  for start in 0..route.size {
    for end in start + 2..=route.size {
      (before, after) = (route[..start], route[end..])
      routes.push(before + route[start..end].reversed() + after)
      routes.push(before + route[start + 1..end] + [route[start]] + after)
      routes.push(before + [route[end - 1]] + route[start..end - 1] + after)
    }
  }

  routes.filter_map(other => model_driving(day, other))
}

type Few = Int where 0 <= it <= 9

test "every trial and version agrees with a plain model" (seed: u32, count: Few) {
  day = likely_day(seed, count)
  search = finished(day)
  for trial in search.trials {
    expected: Int? = if trial.verdict == :kept { trial.driving } else { none }
    expect model_driving(day, trial.order.route) == expected
    expect trial.move is :insert(_, _) or trial.driving < search.versions[trial.against].driving
  }

  for version in search.versions[1..] {
    parent = search.versions[version.parent]
    if version.order.route.size > parent.order.route.size {
      expect model_insertions(day, parent.order).min() == version.driving
    }
  }

  last = search.versions[search.newest()]
  expect model_insertions(day, last.order).is_empty()
  expect model_neighbors(day, last.order.route).all(driving => driving >= last.driving)
}

test "nothing is reordered until no more stops will go in" (seed: u32) {
  day = likely_day(seed, 8)
  search = finished(day)
  first = search.trials.first_where(trial => trial.move is not :insert(_, _)) else return
  expect model_insertions(day, search.versions[first.against].order).is_empty()
}

fn names(day: Day, route: [Size]) -> List<Text> { route.map(stop => day.restaurants[stop].name) }

test "the others never cost a due stop, since the due ones are planned as if alone" (
  seed: u32,
  count: Few,
) {
  day = with_some_due(likely_day(seed, count), seed)
  only_due = Day { ..day, restaurants: day.restaurants.filter(restaurant => restaurant.is_due) }
  (search, alone) = (finished(day), finished(only_due))
  for i, trial in alone.trials {
    expect names(day, search.trials[i].order.route) == names(only_due, trial.order.route)
  }

  last = search.versions[search.newest()].order.route
  expect last.count(stop => day.restaurants[stop].is_due)
    >= alone.versions[alone.newest()].order.route.size
}

test "on any route, every insertion of a due restaurant is tried before any other" (seed: u32) {
  day = with_some_due(likely_day(seed, 8), seed)
  search = finished(day)
  var others_tried_on = Set<Size>()
  for trial in search.trials {
    :insert(restaurant, _) = trial.move else continue
    if day.restaurants[restaurant].is_due {
      expect not others_tried_on.has(trial.against)
    } else {
      others_tried_on.add(trial.against)
    }
  }
}
