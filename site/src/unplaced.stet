// Why a restaurant isn't on a route.
import ./day { Day }
import ./order { Order }
import ./verdict { judge }

pub table Reason | text: Str {
  would_fit      | "It would still fit on this route."
  no_room        | "There's no place for it on this route that keeps all the hours."
  impossible     | "It won't fit in your day, even as the only stop."
}

pub fn reason(day: Day, order: Order, restaurant: Size) -> Reason {
  if judge(day, [], [restaurant]) != :kept { return :impossible }
  for at in 0..=order.route.size {
    longer = order.after(:insert(restaurant, at)) else panic("The restaurant is unplaced.")
    if judge(day, order.route, longer.route) == :kept { return :would_fit }
  }

  :no_room
}
