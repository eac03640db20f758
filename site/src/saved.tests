import ./helpers { rectangle }

type Few = Int where 0 <= it <= 3
type Action = next | insert(Few, Few) | reverse(Few, Few) | relocate(Few, Few) | leave_out(Few)

test "any search comes back as it was" (actions: List<(Action, Few)>) {
  var search = Search(rectangle(cafe: "08:00-08:39"))
  for (action, steps_back) in actions {
    step = max(search.last_step() - steps_back, 0)
    match action {
      :next => search.try_next()
      :insert(restaurant, at) => _ = search.try_own(step, :insert(restaurant, at))
      :reverse(first, last) => _ = search.try_own(step, :reverse(first, last))
      :relocate(from, to) => _ = search.try_own(step, :relocate(from, to))
      :leave_out(at) => _ = search.try_own(step, :leave_out(at))
    }
  }

  expect json.decode<Saved>(json.encode(Saved(search, 0))).replay() == search
}

test "nonsense in what was saved doesn't stop the page" (trials: Size, own: List<OwnTrial>) {
  expect Saved { day: rectangle(), trials, own }.replay().trials.size <= trials
}
