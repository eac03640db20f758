// Lists the moves that the search will try on a route. It looks only at driving, and puts the
// shortest first, so each trial that fails is one that she'd have liked better but for the hours.
import ./day { Day }
import ./order { Move, Order }

// While the route is growing, insertions come first. After that they come last, since a shorter
// route may have made room for a restaurant that didn't fit before.
pub fn moves_to_try(day: Day, order: Order, is_growing: Bool) -> List<Move> {
  drives = Drives(day)
  driving = drives.along(order.route)
  adding = drives.shortest_first(order, insertions(order), under: Int.max_value())
  shortening = drives.shortest_first(order, reversals(order.route.size), under: driving)
    + drives.shortest_first(order, relocations(order.route.size), under: driving)
  if is_growing { adding + shortening } else { shortening + adding }
}

fn insertions(order: Order) -> List<Move> {
  var moves = List<Move>()
  for restaurant in order.unplaced {
    for at in 0..=order.route.size { moves.push(:insert(restaurant, at)) }
  }

  moves
}

fn reversals(stops: Size) -> List<Move> {
  var moves = List<Move>()
  for first in 0..stops {
    for last in first + 1..stops { moves.push(:reverse(first, last)) }
  }

  moves
}

// Moving a visit by one place is left out, since that's the same as reversing a stretch of two.
fn relocations(stops: Size) -> List<Move> {
  var moves = List<Move>()
  for from in 0..stops {
    for to in 0..stops {
      if (to - from).abs() > 1 { moves.push(:relocate(from, to)) }
    }
  }

  moves
}

// The minutes between every two places. The office comes after the restaurants.
type Drives { minutes: List<List<Int>> }

fn Drives.new(day: Day) -> Drives {
  spots = day.spots()
  Drives { minutes: spots.map(from => spots.map(to => day.drive_minutes(from, to))) }
}

fn Drives.along(self, route: [Size]) -> Int {
  office = @minutes.size - 1
  var total = 0, from = office
  for to in route {
    total += @minutes[from][to]
    from = to
  }

  total + @minutes[from][office]
}

// The moves that leave fewer than `under` minutes of driving. Those that tie stay in order.
fn Drives.shortest_first(self, order: Order, moves: [Move], under: Int) -> List<Move> {
  var found = List<(Int, Move)>()
  for move in moves {
    moved = order.after(move) else panic("The move was made for this order.")
    driving = @along(moved.route)
    if driving < under { found.push((driving, move)) }
  }

  found.sorted_by(entry => entry.0).map(entry => entry.1)
}
