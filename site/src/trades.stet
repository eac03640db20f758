// Finds the trade that gives the best route. Unlike the agenda, this looks at the hours, since a
// trade that doesn't count makes no trial.
import ./day { Day }
import ./drives { Drives }
import ./gaps { Gap, adds_stop, are_gaps_of, gaps_in, stop_adds_its_detour, workable_stop_has_room }
import ./order { Order, Placing, Trade, can_trade, moved, second_is_an_insertion }
import ./rank { Rank }
import ./timetable { driving_along }
import ./verdict { due_along, gains, is_workable, keeps_the_hours }

// With `is_due_only`, it looks as if the restaurants that aren't due weren't there.
pub fn best_trade(day: Day, order: Order, is_due_only: Bool) -> Trade? {
  proved require order.count == day.restaurants.size
  claim never panics
  claim terminates
  claim if result is some(trade) { is_wanted(day, order, is_due_only, trade) }
  claim every other: Trade {
    if is_wanted(day, order, is_due_only, other) {
      result is some(trade) and standing(day, order, trade) <= standing(day, order, other)
    }
  }

  drives = Drives(day)
  current = Rank(day, order.route, drives.along(order.route))
  var hunt = Hunt { day, drives, order, current, is_due_only }
  for off in 0..order.route.size {
    invariant every other: Trade {
      if other.off < off { is_covered(hunt, other) }
    }

    shorter = order.after(:leave_out(off)) else panic("There's a visit there.")
    prove every other: Trade {
      if other.off == off and can_trade(order, other) {
        shorter.unplaced.has(other.first.restaurant)
      }
    }

    spec before_visit = hunt
    for done, restaurant in shorter.unplaced {
      invariant has_gone_on(before_visit, hunt)
      invariant every other: Trade {
        if other.off == off and shorter.unplaced[..done].has(other.first.restaurant) {
          is_covered(hunt, other)
        }
      }

      if is_due_only and not day.is_due(restaurant) { continue }
      spec before_restaurant = hunt
      for at in 0..order.route.size {
        invariant has_gone_on(before_restaurant, hunt)
        invariant every other: Trade {
          if other.off == off and other.first.restaurant == restaurant and other.first.at < at {
            is_covered(hunt, other)
          }
        }

        hunt.consider_all(Trade { off, first: Placing { restaurant, at } })
      }
    }
  }

  hunt.best?.trade
}

// It keeps all the hours, and gains a due stop, or keeps as many due stops and gains a stop.
pub spec fn counts(day: Day, order: Order, trade: Trade) -> Bool {
  can_trade(order, trade)
    and is_workable(day, moved(order, :trade(trade)))
    and gains(day, order.route, moved(order, :trade(trade)))
}

pub spec fn puts_on_only_due(day: Day, trade: Trade) -> Bool {
  day.is_due(trade.first.restaurant)
    and if trade.second is some(second) { day.is_due(second.restaurant) }
}

pub spec fn is_wanted(day: Day, order: Order, is_due_only: Bool, trade: Trade) -> Bool {
  counts(day, order, trade) and if is_due_only { puts_on_only_due(day, trade) }
}

// The least is the best. A tie goes to the route whose restaurant was entered earlier where they
// first differ.
pub spec fn standing(day: Day, order: Order, trade: Trade) -> (Int, Int, Int, [Size]) {
  route = moved(order, :trade(trade))
  (-due_along(day, route), -route.size, driving_along(day, route), route)
}

data Offer { trade: Trade, route: List<Size>, rank: Rank }

// `current` is the rank of `order`. `best` is the best of the trades that count, of those that have
// been considered so far.
type Hunt {
  day: Day,
  drives: Drives,
  order: Order,
  current: Rank,
  is_due_only: Bool,
  best: Offer? = none,
}
  claim @order.count == @day.restaurants.size and identical(@drives.day, @day)
  claim is_rank_of(@day, @order.route, @current)
  claim if @best is some(best) {
    is_wanted(@day, @order, @is_due_only, best.trade)
      and best.route == moved(@order, :trade(best.trade))
      and is_rank_of(@day, best.route, best.rank)
  }

spec fn is_rank_of(day: Day, route: [Size], rank: Rank) -> Bool {
  rank.due == due_along(day, route)
    and rank.stops == route.size
    and rank.driving == driving_along(day, route)
}

// The trade isn't wanted, or is no better than the best so far.
spec fn is_covered(hunt: Hunt, trade: Trade) -> Bool {
  if is_wanted(hunt.day, hunt.order, hunt.is_due_only, trade) {
    hunt.best is some(best)
      and standing(hunt.day, hunt.order, best.trade) <= standing(hunt.day, hunt.order, trade)
  }
}

// It's the same hunt, and its best is no worse.
spec fn has_gone_on(before: Hunt, after: Hunt) -> Bool {
  identical(after.day, before.day)
    and identical(after.order, before.order)
    and after.is_due_only == before.is_due_only
    and every trade: Trade {
      if is_covered(before, trade) { is_covered(after, trade) }
    }
}

// Considers a trade that puts one restaurant on, and then each that also puts another after it.
fn Hunt.consider_all(edit self, single: Trade) {
  proved require can_trade(@order, single) and single.second is none
  proved require if @is_due_only { puts_on_only_due(@day, single) }
  claim has_gone_on(old self, self)
  claim every other: Trade {
    if other.off == single.off and other.first == single.first { is_covered(self, other) }
  }

  @consider(single)
  halfway = @order.after(:trade(single)) else panic("The trade was made for this order.")
  gaps = gaps_in(@day, @drives, halfway.route)
  (due, driving) = (@day.count_due(halfway.route), @drives.along(halfway.route))
  spec before_pairs = self
  for done, restaurant in halfway.unplaced {
    invariant has_gone_on(before_pairs, self)
    invariant every second: Placing {
      if halfway.unplaced[..done].has(second.restaurant) {
        is_covered(self, Trade { ..single, second })
      }
    }

    is_due = @day.is_due(restaurant)
    due_after = if is_due { due + 1 } else { due }
    if due_after < @current.due or (@is_due_only and not is_due) { continue }
    spec before_restaurant = self
    for at in single.first.at + 1..gaps.size {
      invariant has_gone_on(before_restaurant, self)
      invariant every second: Placing {
        if second.restaurant == restaurant and second.at < at {
          is_covered(self, Trade { ..single, second })
        }
      }

      proof gaps_measure_pair(self, single, halfway, gaps, Placing { restaurant, at })
      if not gaps[at].has_room_for(@day, @drives, restaurant) { continue }
      driving_after = driving + gaps[at].detour(@drives, restaurant)
      rank = Rank { due: due_after, stops: gaps.size, driving: driving_after }
      if @best is some(best) and best.rank.beats(rank) { continue }
      @consider(Trade { ..single, second: Placing { restaurant, at } })
    }
  }

  prove is_covered(self, single)
  prove every second: Placing { is_covered(self, Trade { ..single, second }) } by {
    second_is_an_insertion(@order, single, halfway, second)
  }

  prove every other: Trade {
    if other.off == single.off and other.first == single.first { is_covered(self, other) }
  } by {
    prove if other.second is some(second) {
      other == Trade { ..single, second } and is_covered(self, Trade { ..single, second })
    } else {
      other == single
    }
  }
}

// What the gaps of the halfway route say of a second stop is true of the whole trade.
proof fn gaps_measure_pair(
  hunt: Hunt,
  single: Trade,
  halfway: Order,
  gaps: [Gap],
  second: Placing,
) {
  spec (day, restaurant, at) = (hunt.day, second.restaurant, second.at)

  require single.second is none and hunt.order.after(:trade(single)) == halfway
  require are_gaps_of(day, halfway.route, gaps)
  require halfway.unplaced.has(restaurant) and single.first.at < at <= halfway.route.size

  spec pair = Trade { ..single, second }
  spec longer = moved(hunt.order, :trade(pair))
  claim can_trade(hunt.order, pair) and longer.size == gaps.size
  claim due_along(day, longer) == due_along(day, halfway.route) + Int(day.is_due(restaurant))
  claim driving_along(day, longer)
    == driving_along(day, halfway.route) + gaps[at].detour(hunt.drives, restaurant)
  claim if is_workable(day, longer) { gaps[at].has_room_for(day, hunt.drives, restaurant) }

  second_is_an_insertion(hunt.order, single, halfway, second)
  stop_adds_its_detour(day, halfway.route, at, restaurant, longer, halfway.route.size + 1)
  if is_workable(day, longer) {
    workable_stop_has_room(day, hunt.drives, halfway.route, gaps, at, restaurant, longer)
  }
}

fn Hunt.consider(edit self, trade: Trade) {
  proved require can_trade(@order, trade) and if @is_due_only { puts_on_only_due(@day, trade) }
  claim has_gone_on(old self, self) and is_covered(self, trade)

  after = @order.after(:trade(trade)) else panic("The trade was made for this order.")
  rank = Rank(@day, after.route, @drives.along(after.route))
  if not rank.gains_on(@current) { return }
  offer = Offer { trade, route: after.route, rank }
  if @best is some(best) and not offer.replaces(best) { return }
  prove if @best is some(best) {
    standing(@day, @order, trade) <= standing(@day, @order, best.trade)
  }

  if keeps_the_hours(@day, after.route) { @best = offer }
}

// A tie goes to the route whose restaurant was entered earlier where they first differ.
fn Offer.replaces(self, best: Offer) -> Bool {
  if @rank == best.rank { @route < best.route } else { @rank.beats(best.rank) }
}
