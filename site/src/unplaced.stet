// Why a restaurant isn't on a route.
import ./clock { Minute }
import ./day { Day }
import ./departure { last_departure, leaving_at, works_from_earliest }
import ./order { Order }
import ./verdict { is_workable, keeps_the_hours }

pub type Reason = would_fit | leave_by(Minute) | no_room | impossible

pub fn Reason.text(self) -> Text {
  match self {
    :would_fit => "It would still fit on this route."
    :leave_by(minute) => "It would fit on this route if you left by {clock.time(minute)}."
    :no_room => "There's no place for it on this route that keeps all the hours."
    :impossible => "It won't fit in your day, even as the only stop."
  }
}

// The unplaced restaurants, with the due ones first.
pub fn due_first(day: Day, order: Order) -> List<Size> {
  claim is_permutation(result, order.unplaced)
  claim every later in 0..result.size {
    every earlier in 0..later { day.is_due(result[earlier]) or not day.is_due(result[later]) }
  }

  order.unplaced.sorted_by(restaurant => if day.is_due(restaurant) { 0 } else { 1 })
}

// `leaves_at` is when the printout tells her to leave.
pub fn reason(day: Day, order: Order, restaurant: Size, leaves_at: Minute) -> Reason {
  require order.count == day.restaurants.size and order.unplaced.has(restaurant)
  require day.leaves_at <= leaves_at <= day.back_by
  claim never panics
  spec has_room = any at in 0..=order.route.size { fits_at(day, order, restaurant, at) }
  claim (result == :impossible) == not is_workable(day, [restaurant])
  claim if result is :would_fit | :leave_by(_) { has_room }
  claim if result == :no_room { not has_room }

  // She's only told that it would still fit if it does when she leaves as she's told.
  claim if result == :would_fit { fits_leaving_at(day, order, restaurant, leaves_at) }

  // A time to leave by is sooner than that, and is just the last minute at which it fits.
  claim if result is :leave_by(last) {
    day.leaves_at <= last < leaves_at and every minute: Minute {
      minute < day.leaves_at or fits_leaving_at(day, order, restaurant, minute) == (minute <= last)
    }
  }

  // The other two reasons are true whenever she leaves.
  claim if result == :no_room { not fits_leaving_at(day, order, restaurant, leaves_at) }
  claim if result == :impossible { not is_workable(leaving_at(day, leaves_at), [restaurant]) }

  if not keeps_the_hours(day, [restaurant]) { return :impossible }
  var leave_by: Minute? = none
  for at in 0..=order.route.size {
    invariant (leave_by is none)
      == every tried in 0..at { not fits_at(day, order, restaurant, tried) }
    invariant if leave_by is some(last) { day.leaves_at <= last < leaves_at }
    invariant every minute: Minute {
      if day.leaves_at <= minute <= day.back_by {
        (any tried in 0..at { fits_at(leaving_at(day, minute), order, restaurant, tried) })
          == (leave_by is some(last) and minute <= last)
      }
    }

    longer = order.after(:insert(restaurant, at)) else panic("The restaurant is unplaced.")
    prove every minute: Minute {
      if day.leaves_at <= minute <= day.back_by
          and is_workable(leaving_at(day, minute), longer.route) {
        is_workable(day, longer.route)
      }
    } by {
      if day.leaves_at <= minute <= day.back_by { works_from_earliest(day, longer.route, minute) }
    }

    if not keeps_the_hours(day, longer.route) { continue }
    last = last_departure(day, longer.route)
    if last >= leaves_at { return :would_fit }
    leave_by = max(last, leave_by else last)
  }

  :leave_by(leave_by else return :no_room)
}

spec fn fits_leaving_at(day: Day, order: Order, restaurant: Size, minute: Minute) -> Bool {
  minute <= day.back_by
    and any at in 0..=order.route.size { fits_at(leaving_at(day, minute), order, restaurant, at) }
}

spec fn fits_at(day: Day, order: Order, restaurant: Size, at: Size) -> Bool {
  order.after(:insert(restaurant, at)) is some(longer) and is_workable(day, longer.route)
}
