// An order of visits, and the moves that change one. It knows nothing of places or times.
import json { Json }

// The numbers in a move are positions on the route, apart from `restaurant`. A stretch includes
// both of its ends, and `to` is where the visit is once it has been moved.
pub type Move =
  | insert(restaurant: Size, at: Size)
  | reverse(first: Size, last: Size)
  | relocate(from: Size, to: Size)
  | leave_out(at: Size)

pub Move is Json

// A restaurant is known by its position in the day's list, which has `count` of them.
pub type Order {
  pub readonly count: Size,
  pub readonly route: List<Size>,
  pub readonly unplaced: List<Size>,
}
  // Every restaurant appears exactly once, on the route or in the unplaced list.
  claim every restaurant: Size {
    @route.count_of(restaurant) + @unplaced.count_of(restaurant)
      == if restaurant < @count { 1 } else { 0 }
  }
  claim @route.size + @unplaced.size == @count
  claim every restaurant in @route { restaurant < @count }

pub fn Order.all_unplaced(count: Size) -> Order {
  claim result.count == count and result.route.is_empty()

  var unplaced = List<Size>()
  for restaurant in 0..count { unplaced.push(restaurant) }
  Order { count, route: [], unplaced }
}

// The order after a move, or none if the move doesn't apply to this order or would change nothing.
pub fn Order.after(self, move: Move) -> Order? {
  claim never panics
  claim (result is not none) == applies(self, move)
  claim if result is some(order) { order.count == @count and order.route == moved(self, move) }

  // The page names the restaurant that was left out by looking at the top of the list.
  claim if result is some(order) and move is :leave_out(at) { order.unplaced.first() == @route[at] }

  var route = @route, unplaced = @unplaced
  match move {
    :insert(restaurant, at) if at <= route.size => {
      _ = unplaced.remove(try unplaced.find(restaurant))
      route.insert(at, restaurant)
    }
    :reverse(first, last) if first < last < route.size => route[first..last + 1].reverse()
    :relocate(from, to) if from != to and max(from, to) < route.size => {
      restaurant = route.remove(from)
      route.insert(to, restaurant)
    }
    :leave_out(at) if at < route.size => unplaced.insert(0, route.remove(at))
    else => return none
  }

  Order { count: @count, route, unplaced }
}

pub spec fn applies(order: Order, move: Move) -> Bool {
  stops = order.route.size
  match move {
    :insert(restaurant, at) => order.unplaced.has(restaurant) and at <= stops
    :reverse(first, last) => first < last and last < stops
    :relocate(from, to) => from != to and from < stops and to < stops
    :leave_out(at) => at < stops
  }
}

// The route that a move leaves.
pub spec fn moved(order: Order, move: Move) -> [Size] {
  route = order.route
  if not applies(order, move) { return route }
  match move {
    :insert(restaurant, at) => route[..at] + [restaurant] + route[at..]
    :reverse(first, last) => route[..first] + route[first..last + 1].reversed() + route[last + 1..]
    :relocate(from, to) => route.without(from)[..to] + [route[from]] + route.without(from)[to..]
    :leave_out(at) => route.without(at)
  }
}
