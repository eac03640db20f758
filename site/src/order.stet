// An order of visits, and the moves that change one. It knows nothing of places or times.
import json { Json }

// The numbers in a move are positions on the route, apart from `restaurant`. A stretch includes
// both of its ends, and `to` is where the visit is once it has been moved.
pub type Move =
  | insert(restaurant: Size, at: Size)
  | reverse(first: Size, last: Size)
  | relocate(from: Size, to: Size)
  | leave_out(at: Size)
  | trade(Trade)

pub Move is Json

// It takes off the visit at `off`, and puts one or two restaurants on, of which that may be one.
// `second` is the one that ends up later on the route.
pub data Trade is Json { off: Size, first: Placing, second: Placing? = none }

// `at` is where the restaurant is once it's on the route.
pub data Placing is Json { restaurant: Size, at: Size }

// A restaurant is known by its position in the day's list, which has `count` of them.
pub type Order {
  pub readonly count: Size,
  pub readonly route: List<Size>,
  pub readonly unplaced: List<Size>,
}
  // Every restaurant appears exactly once, on the route or in the unplaced list.
  claim every restaurant: Size {
    @route.count_of(restaurant) + @unplaced.count_of(restaurant)
      == if restaurant < @count { 1 } else { 0 }
  }
  claim @route.size + @unplaced.size == @count
  claim every restaurant in @route { restaurant < @count }

pub fn Order.all_unplaced(count: Size) -> Order {
  claim result.count == count and result.route.is_empty()

  var unplaced = List<Size>()
  for restaurant in 0..count { unplaced.push(restaurant) }
  Order { count, route: [], unplaced }
}

// The order after a move, or none if the move doesn't apply to this order or would change nothing.
pub fn Order.after(self, move: Move) -> Order? {
  claim never panics
  claim (result is not none) == applies(self, move)
  claim if result is some(order) { order.count == @count and order.route == moved(self, move) }

  // The page names the restaurant that was left out by looking at the top of the list.
  claim if result is some(order) and move is :leave_out(at) { order.unplaced.first() == @route[at] }

  var route = @route
  match move {
    :insert(restaurant, at) => return @placing(Placing { restaurant, at })
    :reverse(first, last) if first < last < route.size => route[first..last + 1].reverse()
    :relocate(from, to) if from != to and max(from, to) < route.size => {
      restaurant = route.remove(from)
      route.insert(to, restaurant)
    }
    :leave_out(at) => return @leaving_out(at)
    :trade(trade) => return @trading(trade)
    else => return none
  }

  Order { count: @count, route, unplaced: @unplaced }
}

fn Order.placing(self, stop: Placing) -> Order? {
  if stop.at > @route.size { return none }
  var route = @route, unplaced = @unplaced
  _ = unplaced.remove(try unplaced.find(stop.restaurant))
  route.insert(stop.at, stop.restaurant)
  Order { count: @count, route, unplaced }
}

fn Order.leaving_out(self, at: Size) -> Order? {
  if at >= @route.size { return none }
  var route = @route, unplaced = @unplaced
  unplaced.insert(0, route.remove(at))
  Order { count: @count, route, unplaced }
}

fn Order.trading(self, trade: Trade) -> Order? {
  shorter = try @leaving_out(trade.off)
  halfway = try shorter.placing(trade.first)
  second = trade.second else return halfway
  if second.at > trade.first.at { halfway.placing(second) } else { none }
}

pub spec fn applies(order: Order, move: Move) -> Bool {
  stops = order.route.size
  match move {
    :insert(restaurant, at) => order.unplaced.has(restaurant) and at <= stops
    :reverse(first, last) => first < last and last < stops
    :relocate(from, to) => from != to and from < stops and to < stops
    :leave_out(at) => at < stops
    :trade(trade) => can_trade(order, trade)
  }
}

pub spec fn can_trade(order: Order, trade: Trade) -> Bool {
  (first, stops) = (trade.first, order.route.size)
  if trade.off >= stops or first.at >= stops { return false }
  if not is_on_offer(order, trade.off, first.restaurant) { return false }
  second = trade.second else return true
  is_on_offer(order, trade.off, second.restaurant)
    and second.restaurant != first.restaurant
    and first.at < second.at <= stops
}

// It's unplaced, or it's the visit that's taken off.
spec fn is_on_offer(order: Order, off: Size, restaurant: Size) -> Bool {
  order.unplaced.has(restaurant) or order.route.get(off) == restaurant
}

// The route that a move leaves.
pub spec fn moved(order: Order, move: Move) -> [Size] {
  route = order.route
  if not applies(order, move) { return route }
  match move {
    :insert(restaurant, at) => inserted(route, at, restaurant)
    :reverse(first, last) => route[..first] + route[first..last + 1].reversed() + route[last + 1..]
    :relocate(from, to) => route.without(from)[..to] + [route[from]] + route.without(from)[to..]
    :leave_out(at) => route.without(at)
    :trade(trade) => {
      halfway = inserted(route.without(trade.off), trade.first.at, trade.first.restaurant)
      second = trade.second else return halfway
      inserted(halfway, second.at, second.restaurant)
    }
  }
}

// What a trade of two adds to the same trade without its second.
pub proof fn second_is_an_insertion(order: Order, single: Trade, halfway: Order, second: Placing) {
  require single.second is none and order.after(:trade(single)) == halfway

  spec pair = Trade { ..single, second }
  claim can_trade(order, pair)
    == (halfway.unplaced.has(second.restaurant)
      and single.first.at < second.at <= halfway.route.size)
  claim if can_trade(order, pair) {
    moved(order, :trade(pair)) == inserted(halfway.route, second.at, second.restaurant)
  }
}

pub spec fn inserted(route: [Size], at: Int, restaurant: Size) -> [Size] {
  route[..at] + [restaurant] + route[at..]
}
