// Lists the moves that the search will try on a route. It looks only at driving, and puts the
// shortest first, so each trial that fails is one that she'd have liked better but for the hours.
import ./day { Day }
import ./drives { Drives }
import ./order { Move, Order, Trade, applies, moved }
import ./timetable { driving_along }
import ./trades { best_trade, counts, puts_on_only_due, standing }
import ./verdict { gains, improves }

// While the route is growing, insertions come first. After that they come last, since a shorter
// route may have made room for a restaurant that didn't fit before. Those of due restaurants
// come before the others', and on a route of only due ones, so does all else.
pub fn moves_to_try(day: Day, order: Order, is_growing: Bool) -> List<Move> {
  proved require order.count == day.restaurants.size
  claim never panics
  claim every move: Move { result.has(move) == is_worth_trying(day, order, move) } by {
    only_insertions_gain(day, order, move)
  }

  claim every move: Move {
    if move is not :trade(_) and improves(day, order.route, moved(order, move)) {
      result.has(as_listed(move))
    }
  } by {
    listed_move_is_the_same(order, move)
  }

  claim every later in 0..result.size {
    every earlier in 0..later {
      may_precede(day, order, is_growing, result[earlier], result[later])
    }
  }

  drives = Drives(day)
  driving = drives.along(order.route)
  due = shortest_first(drives, order, insertions(day, order, are_due: true), under: Int.max_value())
  others =
    shortest_first(drives, order, insertions(day, order, are_due: false), under: Int.max_value())
  shortening = shortest_first(drives, order, reversals(order.route.size), under: driving)
    + shortest_first(drives, order, relocations(order.route.size), under: driving)
  if not is_growing { return shortening + due + others }
  if day.are_all_due(order.route) { due + shortening + others } else { due + others + shortening }
}

// The trade to make before the `next` single move, if there is one. Trades have their turn when no
// single move is left, and on a route of only due restaurants, before the others are first tried.
pub fn trade_to_make(day: Day, order: Order, next: Move?, has_tried_others: Bool) -> Trade? {
  proved require order.count == day.restaurants.size and next is not some(:trade(_))
  proved require every trade: Trade {
    if has_tried_others and is_among_due(day, order, trade) { not counts(day, order, trade) }
  }

  claim never panics
  claim every is_growing: Bool { is_trade_for(day, order, is_growing, next, result) }

  if next is some(move) and not inserts_other(day, move) { return none }
  if day.are_all_due(order.route) and not has_tried_others {
    if best_trade(day, order, is_due_only: true) is some(trade) { return trade }
  }

  if next is none { best_trade(day, order, is_due_only: false) } else { none }
}

// Whether it inserts a restaurant that isn't due.
pub fn inserts_other(day: Day, move: Move) -> Bool {
  move is :insert(restaurant, _) and not day.is_due(restaurant)
}

// If a trade that counts has its turn before the next single move, this is the best of them.
// Otherwise it's none.
pub spec fn is_trade_for(
  day: Day,
  order: Order,
  is_growing: Bool,
  next: Move?,
  trade: Trade?,
) -> Bool {
  match trade {
    some(chosen) => is_best_trade(day, order, chosen)
      and if next is some(move) {
        turn(day, order, is_growing, :trade(chosen)) < turn(day, order, is_growing, move)
      }
    none => every other: Trade {
      if counts(day, order, other) {
        next is some(move)
          and turn(day, order, is_growing, move) < turn(day, order, is_growing, :trade(other))
      }
    }
  }
}

// It counts, and none that does gives a better route. But while the search can trade among the due
// restaurants alone, it looks at no other.
pub spec fn is_best_trade(day: Day, order: Order, chosen: Trade) -> Bool {
  counts(day, order, chosen) and every other: Trade {
    if counts(day, order, other) {
      if is_among_due(day, order, chosen) == is_among_due(day, order, other) {
        standing(day, order, chosen) <= standing(day, order, other)
      } else {
        is_among_due(day, order, chosen)
      }
    }
  }
}

// The route has only due restaurants, before the trade and after it.
spec fn is_among_due(day: Day, order: Order, trade: Trade) -> Bool {
  day.are_all_due(order.route) and puts_on_only_due(day, trade)
}

// It's a single move that would improve the order, if the hours allowed it.
pub spec fn is_worth_trying(day: Day, order: Order, move: Move) -> Bool {
  applies(order, move)
    and move is not :trade(_)
    and move == as_listed(move)
    and improves(day, order.route, moved(order, move))
}

// Each kind of move has its turn, and within a kind the least driving comes first.
pub spec fn may_precede(day: Day, order: Order, is_growing: Bool, a: Move, b: Move) -> Bool {
  (turn(day, order, is_growing, a), driving_after(day, order, a))
    <= (turn(day, order, is_growing, b), driving_after(day, order, b))
}

pub spec fn turn(day: Day, order: Order, is_growing: Bool, move: Move) -> Int {
  match move {
    :insert(restaurant, _) if day.is_due(restaurant) => if is_growing { 0 } else { 4 }
    :insert(_, _) => if is_growing and not day.are_all_due(order.route) { 1 } else { 6 }
    :reverse(_, _) => 2
    :relocate(_, _) => 3
    :trade(trade) => if is_among_due(day, order, trade) { 5 } else { 7 }
    :leave_out(_) => 0  // The search never tries this.
  }
}

spec fn driving_after(day: Day, order: Order, move: Move) -> Int {
  driving_along(day, moved(order, move))
}

// Moving a visit by one place is listed as reversing a stretch of two.
pub spec fn as_listed(move: Move) -> Move {
  match move {
    :relocate(from, to) if to == from + 1 => :reverse(from, to)
    :relocate(from, to) if from == to + 1 => :reverse(to, from)
    else => move
  }
}

pub proof fn listed_move_is_the_same(order: Order, move: Move) {
  claim moved(order, as_listed(move)) == moved(order, move)
}

// An insertion gains, leaving out loses, and a reordering does neither.
proof fn only_insertions_gain(day: Day, order: Order, move: Move) {
  spec after = moved(order, move)
  claim if applies(order, move) and move is not :trade(_) {
    gains(day, order.route, after) == (move is :insert(_, _))
      and gains(day, after, order.route) == (move is :leave_out(_))
  }
}

fn insertions(day: Day, order: Order, are_due: Bool) -> List<Move> {
  claim every move: Move {
    result.has(move)
      == (move is :insert(added, _) and day.is_due(added) == are_due and applies(order, move))
  }

  var moves = List<Move>()
  for restaurant in order.unplaced {
    if day.is_due(restaurant) != are_due { continue }
    spec before = moves
    for at in 0..order.route.size + 1 {
      invariant every move: Move {
        moves.has(move)
          == (before.has(move)
            or (move is :insert(other, place) and other == restaurant and place < at))
      }

      moves.push(:insert(restaurant, at))
    }
  }

  moves
}

fn reversals(stops: Size) -> List<Move> {
  claim every move: Move {
    result.has(move) == (move is :reverse(a, b) and a < b < stops)
  }

  var moves = List<Move>()
  for first in 0..stops {
    for last in first + 1..stops {
      invariant every move: Move {
        moves.has(move)
          == (move is :reverse(a, b) and a < b < stops and (a < first or (a == first and b < last)))
      }

      moves.push(:reverse(first, last))
    }
  }

  moves
}

// Moving a visit by one place is left out, since that's the same as reversing a stretch of two.
fn relocations(stops: Size) -> List<Move> {
  claim every move: Move {
    result.has(move) == (move is :relocate(a, b) and are_apart(a, b, stops))
  }

  var moves = List<Move>()
  for from in 0..stops {
    for to in 0..stops {
      invariant every move: Move {
        moves.has(move)
          == (move is :relocate(a, b)
            and are_apart(a, b, stops)
            and (a < from or (a == from and b < to)))
      }

      if (to - from).abs() > 1 { moves.push(:relocate(from, to)) }
    }
  }

  moves
}

spec fn are_apart(a: Size, b: Size, stops: Size) -> Bool {
  a < stops and b < stops and (a + 1 < b or b + 1 < a)
}

// The moves that leave fewer than `under` minutes of driving. Those that tie stay in order.
fn shortest_first(drives: Drives, order: Order, moves: [Move], under: Int) -> List<Move> {
  proved require order.count == drives.day.restaurants.size
  claim every move: Move {
    result.has(move) == (moves.has(move) and driving_after(drives.day, order, move) < under)
  }

  claim every later in 0..result.size {
    every earlier in 0..later {
      driving_after(drives.day, order, result[earlier])
        <= driving_after(drives.day, order, result[later])
    }
  }

  var found = List<(Int, Move)>()
  for done, move in moves {
    invariant every entry in found {
      moves.has(entry.1)
        and entry.0 == driving_after(drives.day, order, entry.1)
        and entry.0 < under
    }

    invariant every tried in moves[..done] {
      if driving_after(drives.day, order, tried) < under {
        any entry in found { entry.1 == tried }
      }
    }

    next = order.after(move) else panic("The move was made for this order.")
    driving = drives.along(next.route)
    if driving < under { found.push((driving, move)) }
  }

  found.sorted_by(entry => entry.0).map(entry => entry.1)
}
