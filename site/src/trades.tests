import ./helpers { long_day, morning_day, narrow_day, with_due }
import ./model { likely_day, model_trade, with_some_due }
import ./search { Search }

fn traded(day: Day, route: [Size], is_due_only: Bool = false) -> List<Size>? {
  var order = Order.all_unplaced(day.restaurants.size)
  for at, stop in route {
    order = order.after(:insert(stop, at)) else panic("It's unplaced.")
  }

  order.after(:trade(try best_trade(day, order, is_due_only)))?.route
}

test "moving a visit can let another in" { expect traded(morning_day(), [1, 0]) == [2, 0, 1] }

test "of six routes that tie, the one whose restaurants were entered first wins" {
  expect traded(long_day(), [0]) == [1, 2]
}

test "a due stop is only given up for another, and a swap has to gain one" {
  expect traded(with_due(long_day(), ["Canteen"]), [0]) is none
  expect traded(with_due(long_day(), ["Canteen", "Cafe"]), [0]) == [1, 3]
  expect traded(with_due(long_day(), ["Canteen", "Cafe"]), [0], is_due_only: true) is none
  expect traded(with_due(narrow_day(), ["Cafe"]), [0]) == [2]
  expect traded(narrow_day(), [2]) is none and traded(narrow_day(), []) is none
}

// Short drives on a small grid make many ties.
fn huddled(day: Day) -> Day {
  var close = Day { ..day, minutes_per_block: 1 }
  for edit restaurant in close.restaurants {
    restaurant.spot.east %= 3
    restaurant.spot.north %= 3
    restaurant.visit_minutes *= 4
  }

  close
}

test "the trade is the one that a plain model picks" (
  seed: u32,
  is_huddled: Bool,
  is_due_only: Bool,
) {
  drawn = with_some_due(likely_day(seed, 6), seed)
  day = if is_huddled { huddled(drawn) } else { drawn }
  everyone = Order.all_unplaced(6).unplaced
  among = everyone.filter(stop => day.restaurants[stop].is_due or not is_due_only)

  // These routes were planned with nothing due, so they have every mix of due stops.
  var search = Search(with_due(day, []))
  search.finish()
  for version in search.versions {
    route = version.order.route
    expect traded(day, route, is_due_only) == model_trade(day, route, among)
  }
}
