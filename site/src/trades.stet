// Finds the trade that gives the best route. Unlike the agenda, this looks at the hours, since a
// trade that doesn't count makes no trial.
import ./day { Day }
import ./drives { Drives }
import ./gaps { gaps_in }
import ./order { Order, Placing, Trade, can_trade, moved }
import ./timetable { driving_along }
import ./verdict { due_along, gains, is_workable, judge, tally }

// With `is_due_only`, it looks as if the restaurants that aren't due weren't there.
pub fn best_trade(day: Day, order: Order, is_due_only: Bool) -> Trade? {
  proved require order.count == day.restaurants.size
  claim never panics
  claim terminates
  claim if result is some(trade) { is_wanted(day, order, is_due_only, trade) }
  claim every other: Trade {
    if is_wanted(day, order, is_due_only, other) {
      result is some(trade) and standing(day, order, trade) <= standing(day, order, other)
    }
  }

  var hunt = Hunt { day, drives: Drives(day), order, is_due_only }
  for off in 0..order.route.size {
    shorter = order.after(:leave_out(off)) else panic("There's a visit there.")
    for restaurant in shorter.unplaced {
      if is_due_only and not day.is_due(restaurant) { continue }
      for at in 0..order.route.size {
        hunt.consider_all(Trade { off, first: Placing { restaurant, at } })
      }
    }
  }

  hunt.best?.trade
}

// It keeps all the hours, and gains a due stop, or keeps as many due stops and gains a stop.
pub spec fn counts(day: Day, order: Order, trade: Trade) -> Bool {
  can_trade(order, trade)
    and is_workable(day, moved(order, :trade(trade)))
    and gains(day, order.route, moved(order, :trade(trade)))
}

pub spec fn puts_on_only_due(day: Day, trade: Trade) -> Bool {
  day.is_due(trade.first.restaurant)
    and if trade.second is some(second) { day.is_due(second.restaurant) }
}

pub spec fn is_wanted(day: Day, order: Order, is_due_only: Bool, trade: Trade) -> Bool {
  counts(day, order, trade) and if is_due_only { puts_on_only_due(day, trade) }
}

// The least is the best. A tie goes to the route whose restaurant was entered earlier where they
// first differ.
pub spec fn standing(day: Day, order: Order, trade: Trade) -> (Int, Int, Int, [Size]) {
  route = moved(order, :trade(trade))
  (-due_along(day, route), -route.size, driving_along(day, route), route)
}

data Offer { trade: Trade, route: List<Size>, due: Int, driving: Int }

// Whether it's better than any route with these figures.
fn Offer.beats(self, due: Int, stops: Int, driving: Int) -> Bool {
  (@due, @route.size, driving) > (due, stops, @driving)
}

// `best` is the best of the trades that count, of those that have been considered so far.
type Hunt { day: Day, drives: Drives, order: Order, is_due_only: Bool, best: Offer? = none }

// Considers a trade that puts one restaurant on, and then each that also puts another after it.
fn Hunt.consider_all(edit self, single: Trade) {
  @consider(single)
  halfway = @order.after(:trade(single)) else panic("The trade was made for this order.")
  gaps = gaps_in(@day, @drives, halfway.route)
  (due, driving) = (@day.count_due(halfway.route), @drives.along(halfway.route))
  to_keep = @day.count_due(@order.route)
  for restaurant in halfway.unplaced {
    is_due = @day.is_due(restaurant)
    due_after = if is_due { due + 1 } else { due }
    if due_after < to_keep or (@is_due_only and not is_due) { continue }
    for at in single.first.at + 1..gaps.size {
      if not gaps[at].has_room_for(@day, @drives, restaurant) { continue }
      driving_after = driving + gaps[at].detour(@drives, restaurant)
      if @best is some(best) and best.beats(due_after, gaps.size, driving_after) { continue }
      @consider(Trade { ..single, second: Placing { restaurant, at } })
    }
  }
}

fn Hunt.consider(edit self, trade: Trade) {
  after = @order.after(:trade(trade)) else panic("The trade was made for this order.")
  if tally(@day, after.route) <= tally(@day, @order.route) { return }
  (due, driving) = (@day.count_due(after.route), @drives.along(after.route))
  offer = Offer { trade, route: after.route, due, driving }
  if @best is some(best) and best.rank() <= offer.rank() { return }
  if judge(@day, @order.route, after.route) == :kept { @best = offer }
}

fn Offer.rank(self) -> (Int, Int, Int, [Size]) { (-@due, -@route.size, @driving, @route[..]) }
