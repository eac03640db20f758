import ./helpers { rectangle }

test "each reason is told from the others" {
  day = rectangle(bakery: "08:00-08:10", grill: "08:00-08:10")
  order = Order.all_unplaced(3).after(:insert(0, 0)) else panic("The bakery is unplaced.")
  expect reason(day, order, 1, day.leaves_at) == :no_room
  expect reason(day, order, 2, day.leaves_at) == :would_fit
  expect reason(rectangle(grill: "08:00-08:09"), order, 1, day.leaves_at) == :impossible
}
