// Why a restaurant isn't on a route.
import ./clock { Minute }
import ./day { Day }
import ./departure { leaving_at }
import ./order { Order }
import ./verdict { is_workable, judge }

pub table Reason | text: Str {
  would_fit      | "It would still fit on this route."
  no_room        | "There's no place for it on this route that keeps all the hours."
  impossible     | "It won't fit in your day, even as the only stop."
}

// The unplaced restaurants, with the due ones first.
pub fn due_first(day: Day, order: Order) -> List<Size> {
  claim is_permutation(result, order.unplaced)
  claim every later in 0..result.size {
    every earlier in 0..later { day.is_due(result[earlier]) or not day.is_due(result[later]) }
  }

  order.unplaced.sorted_by(restaurant => if day.is_due(restaurant) { 0 } else { 1 })
}

// `leaves_at` is when the printout tells her to leave.
pub fn reason(day: Day, order: Order, restaurant: Size, leaves_at: Minute) -> Reason {
  require order.count == day.restaurants.size and order.unplaced.has(restaurant)
  require day.leaves_at <= leaves_at <= day.back_by
  claim never panics
  spec has_room = any at in 0..=order.route.size { fits_at(day, order, restaurant, at) }
  claim (result == :impossible) == not is_workable(day, [restaurant])
  claim if result == :would_fit { has_room }
  claim if result == :no_room { not has_room }

  // She's only told that it would still fit if it does when she leaves as she's told.
  claim if result == :would_fit { fits_leaving_at(day, order, restaurant, leaves_at) }

  if judge(day, [], [restaurant]) != :kept { return :impossible }
  for at in 0..=order.route.size {
    longer = order.after(:insert(restaurant, at)) else panic("The restaurant is unplaced.")
    if judge(day, order.route, longer.route) == :kept { return :would_fit }
  }

  :no_room
}

spec fn fits_leaving_at(day: Day, order: Order, restaurant: Size, minute: Minute) -> Bool {
  minute <= day.back_by
    and any at in 0..=order.route.size { fits_at(leaving_at(day, minute), order, restaurant, at) }
}

spec fn fits_at(day: Day, order: Order, restaurant: Size, at: Size) -> Bool {
  order.after(:insert(restaurant, at)) is some(longer) and is_workable(day, longer.route)
}
