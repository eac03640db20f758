// The route is 0, 1, 2, 3 and 4, and 5 is unplaced.
fn five_stops() -> Order {
  var order = Order.all_unplaced(6)
  for stop in 0..5 {
    order = order.after(:insert(stop, stop)) else panic("It's unplaced.")
  }

  order
}

fn lists_after(move: Move) -> (List<Size>, List<Size>)? {
  order = try five_stops().after(move)
  (order.route, order.unplaced)
}

test "each move does what its name says" {
  expect lists_after(:insert(5, 2)) == some(([0, 1, 5, 2, 3, 4], []))
  expect lists_after(:reverse(1, 3)) == some(([0, 3, 2, 1, 4], [5]))
  expect lists_after(:reverse(0, 3)) == some(([3, 2, 1, 0, 4], [5]))
  expect lists_after(:relocate(0, 3)) == some(([1, 2, 3, 0, 4], [5]))
  expect lists_after(:relocate(4, 1)) == some(([0, 4, 1, 2, 3], [5]))
  expect lists_after(:leave_out(2)) == some(([0, 1, 3, 4], [2, 5]))
}

test "a move that doesn't apply is refused" {
  moves: List<Move> = [
    :insert(2, 0), :insert(6, 0), :insert(5, 6), :reverse(2, 2), :reverse(3, 5), :relocate(1, 1),
    :relocate(0, 5), :leave_out(5),
  ]
  for move in moves { expect lists_after(move) is none }
}

fn trade(off: Size, first: (Size, Size), second: (Size, Size)? = none) -> Move {
  :trade(Trade {
    off,
    first: Placing { restaurant: first.0, at: first.1 },
    second: second.map(((restaurant, at)) => Placing { restaurant, at }),
  })
}

test "a trade takes one visit off and puts one or two on, and the rest keep their order" {
  expect lists_after(trade(1, (5, 3))) == some(([0, 2, 3, 5, 4], [1]))
  expect lists_after(trade(1, (5, 0), second: (1, 5))) == some(([5, 0, 2, 3, 4, 1], []))
  expect lists_after(trade(4, (4, 0), second: (5, 1))) == some(([4, 5, 0, 1, 2, 3], []))
}

test "a trade that doesn't apply is refused" {
  moves = [
    trade(5, (5, 0)), trade(1, (2, 0)), trade(1, (5, 5)), trade(1, (5, 0), second: (5, 1)),
    trade(1, (5, 2), second: (1, 2)), trade(1, (5, 2), second: (1, 6)),
  ]
  for move in moves { expect lists_after(move) is none }
}
