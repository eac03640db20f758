import ./departure { times_for }
import ./helpers { at, rectangle }
import ./model { likely_day, model_driving, model_leave_by }
import ./search { Search }

test "each reason is told from the others" {
  day = rectangle(bakery: "08:00-08:10", grill: "08:00-08:10")
  order = Order.all_unplaced(3).after(:insert(0, 0)) else panic("The bakery is unplaced.")
  expect reason(day, order, 1, day.leaves_at) == :no_room
  expect reason(day, order, 2, day.leaves_at) == :would_fit
  expect reason(rectangle(grill: "08:00-08:09"), order, 1, day.leaves_at) == :impossible
}

test "the time to leave by is the last for any place on the route, and keeps everyone's hours" {
  (day, leave_by) = each(
    // She has longer if the Cafe comes first, and then if it comes second.
    (rectangle(cafe: "08:00-09:00"), "08:52"),
    (rectangle(bakery: "08:00-09:00", cafe: "08:00-09:10"), "08:44"),
    // Here it's her own return that sets the limit.
    (Day { ..rectangle(), back_by: at("09:30") }, "08:46"),
  )
  order = Order.all_unplaced(3).after(:insert(0, 0)) else panic("The bakery is unplaced.")
  expect reason(day, order, 2, at("08:53")) == :leave_by(at(leave_by))
  expect reason(day, order, 2, at(leave_by)) == :would_fit
}

type Few = Int where 2 <= it <= 5

test "each version's reasons are the plain model's, when she leaves later" (seed: u32, count: Few) {
  day = Day { ..likely_day(seed, count), leaves_later: true }
  var search = Search(day)
  search.finish()
  for version in search.versions {
    order = version.order
    leaves_at = times_for(day, order.route).leaves_at
    for restaurant in order.unplaced {
      last = model_leave_by(day, order.route, restaurant)
      expect match reason(day, order, restaurant, leaves_at) {
        :would_fit => last is some(minute) and minute >= leaves_at
        :leave_by(minute) => last == Int(minute) and minute < leaves_at
        :no_room => last is none and model_driving(day, [restaurant]) is not none
        :impossible => last is none and model_driving(day, [restaurant]) is none
      }
    }
  }
}
