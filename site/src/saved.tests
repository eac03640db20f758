import ./helpers { rectangle, routes_tried }
import ./steps

type Few = Int where 0 <= it <= 3
type Action = next | insert(Few, Few) | reverse(Few, Few) | relocate(Few, Few) | leave_out(Few)

test "any search comes back as it was" (actions: List<(Action, Few)>) {
  var search = Search(rectangle(cafe: "08:00-08:39"))
  for (action, steps_back) in actions {
    step = max(steps.last_in_reach(search, 0) - steps_back, 0)
    match action {
      :next => search.try_next()
      :insert(restaurant, at) => _ = search.try_own(step, :insert(restaurant, at))
      :reverse(first, last) => _ = search.try_own(step, :reverse(first, last))
      :relocate(from, to) => _ = search.try_own(step, :relocate(from, to))
      :leave_out(at) => _ = search.try_own(step, :leave_out(at))
    }
  }

  round = json.decode<Saved>(json.encode(Saved(search, 0)))
  expect round.replay() == search and round.listed_trials() == search.trials.size
}

test "nonsense in what was saved doesn't stop the page" (trials: Size, own: List<OwnTrial>) {
  round = Saved { day: rectangle(), trials, own }
  expect round.replay().trials.size <= trials <= round.listed_trials()
}

test "a trade that's listed as hers isn't made" {
  text = json.fill(
    `{"day":?,"trials":2,"own":[{"earlier":1,"from":1,"move":{"trade":{"off":0,"first":{"restaurant":1,"at":0}}}}]}`,
    rectangle(),
  )
  expect routes_tried(text) == [[0]]
}
