import ./helpers { rectangle }
import ./model { likely_day, model_driving, model_trade, with_some_due }

fn finished(day: Day) -> Search {
  var search = Search(day)
  search.finish()
  search
}

test "stops go in one by one, where they add least driving" {
  search = finished(rectangle())
  expect search.versions.map(version => version.order.route) == [[], [0], [1, 0], [2, 1, 0]]
  expect search.versions.map(version => version.driving) == [0, 12, 24, 28]
}

test "a restaurant that can't be reached in time stays unplaced" {
  search = finished(rectangle(grill: "07:00-08:09"))
  expect search.versions[search.newest()].order.unplaced == [1]
}

test "a day with no restaurants has nothing to try" { expect Search(Day {}).is_finished() }

// The driving of every workable route that has one more stop, from among these.
fn model_insertions(day: Day, route: [Size], among: [Size]) -> List<Int> {
  var found = List<Int>()
  for stop in among {
    for at in 0..=route.size {
      found.push(model_driving(day, route[..at] + [stop] + route[at..]) else continue)
    }
  }

  found
}

// The driving of every workable route that's one reversal or one moved visit away.
fn model_neighbors(day: Day, route: [Size]) -> List<Int> {
  var routes = List<List<Size>>()
  for start in 0..route.size {
    for end in start + 2..=route.size {
      (before, after) = (route[..start], route[end..])
      routes.push(before + route[start..end].reversed() + after)
      routes.push(before + route[start + 1..end] + [route[start]] + after)
      routes.push(before + [route[end - 1]] + route[start..end - 1] + after)
    }
  }

  routes.filter_map(other => model_driving(day, other))
}

type Few = Int where 0 <= it <= 9

fn only_due(day: Day, stops: [Size]) -> List<Size> {
  stops.filter(stop => day.restaurants[stop].is_due)
}

// Whether no insertion of one of these and no reordering helps.
fn is_stuck(day: Day, version: Version, among: [Size]) -> Bool {
  model_insertions(day, version.order.route, among).is_empty()
    and model_neighbors(day, version.order.route).all(driving => driving >= version.driving)
}

// Checks that a kept trial is the one that the rules call for on the version that it came from.
fn check_kept(day: Day, parent: Version, trial: Trial) {
  (route, unplaced) = (parent.order.route, parent.order.unplaced)
  due = only_due(day, unplaced)
  is_all_due = only_due(day, route) == route
  due_trade = if is_all_due { model_trade(day, route, route + due) } else { none }
  match trial.move {
    :insert(stop, _) if due.has(stop) =>
      expect model_insertions(day, route, due).min() == trial.driving
    :insert(_, _) => {
      expect model_insertions(day, route, due).is_empty() and due_trade is none
      expect is_stuck(day, parent, due) or not is_all_due
      expect model_insertions(day, route, unplaced).min() == trial.driving
    }
    :trade(_) if due_trade is not none =>
      expect is_stuck(day, parent, due) and trial.order.route == due_trade
    :trade(_) => {
      expect is_stuck(day, parent, unplaced)
      expect trial.order.route == model_trade(day, route, route + unplaced)
    }
    else => expect trial.order.route.sorted() == route.sorted()
  }
}

test "every trial and version agrees with a plain model" (seed: u32, count: Few, has_due: Bool) {
  set_time_limit(120s)
  day = if has_due { with_some_due(likely_day(seed, count), seed) } else { likely_day(seed, count) }
  search = finished(day)
  for trial in search.trials {
    parent = search.versions[trial.against]
    expected: Int? = if trial.verdict == :kept { trial.driving } else { none }
    expect model_driving(day, trial.order.route) == expected
    expect trial.move is :insert(_, _) | :trade(_) or trial.driving < parent.driving
    if trial.verdict == :kept {
      check_kept(day, parent, trial)
    } else {
      expect trial.move is not :trade(_)
    }
  }

  last = search.versions[search.newest()]
  expect is_stuck(day, last, last.order.unplaced)
  expect model_trade(day, last.order.route, last.order.route + last.order.unplaced) is none
}

test "nothing is reordered until no more stops will go in" (seed: u32) {
  day = likely_day(seed, 8)
  search = finished(day)
  first = search.trials.first_where(trial => trial.move is not :insert(_, _)) else return
  order = search.versions[first.against].order
  expect model_insertions(day, order.route, order.unplaced).is_empty()
}

fn names(day: Day, route: [Size]) -> List<Text> { route.map(stop => day.restaurants[stop].name) }

test "the others never cost a due stop, since the due ones are planned as if alone" (
  seed: u32,
  count: Few,
) {
  day = with_some_due(likely_day(seed, count), seed)
  due_day = Day { ..day, restaurants: day.restaurants.filter(restaurant => restaurant.is_due) }
  (search, alone) = (finished(day), finished(due_day))
  for i, trial in alone.trials {
    expect names(day, search.trials[i].order.route) == names(due_day, trial.order.route)
  }

  last = search.versions[search.newest()].order.route
  expect last.count(stop => day.restaurants[stop].is_due)
    >= alone.versions[alone.newest()].order.route.size
}

test "on any route, every insertion of a due restaurant is tried before any other" (seed: u32) {
  day = with_some_due(likely_day(seed, 8), seed)
  search = finished(day)
  var others_tried_on = Set<Size>()
  for trial in search.trials {
    :insert(restaurant, _) = trial.move else continue
    if day.restaurants[restaurant].is_due {
      expect not others_tried_on.has(trial.against)
    } else {
      others_tried_on.add(trial.against)
    }
  }
}

test "after a trade, insertions come first, even if it only swapped one stop for another" (
  seed: u32,
) {
  day = with_some_due(likely_day(seed, 9), seed)
  search = finished(day)
  for i, trial in search.trials {
    if trial.move is not :trade(_) { continue }
    is_all_due = only_due(day, trial.order.route) == trial.order.route
    next = if is_all_due { only_due(day, trial.order.unplaced) } else { trial.order.unplaced }
    expect next.is_empty() or search.trials[i + 1].move is :insert(_, _)
  }
}
