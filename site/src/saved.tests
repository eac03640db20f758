import ./helpers { rectangle }
import ./model { likely_day }
import ./reading
import ./steps

type Few = Int where 0 <= it <= 3
type Action = next | insert(Few, Few) | reverse(Few, Few) | relocate(Few, Few) | leave_out(Few)

test "any search comes back as it was" (actions: List<(Action, Few)>) {
  var search = Search(rectangle(cafe: "08:00-08:39"))
  for (action, steps_back) in actions {
    step = max(steps.last_in_reach(search, 0) - steps_back, 0)
    match action {
      :next => search.try_next()
      :insert(restaurant, at) => _ = search.try_own(step, :insert(restaurant, at))
      :reverse(first, last) => _ = search.try_own(step, :reverse(first, last))
      :relocate(from, to) => _ = search.try_own(step, :relocate(from, to))
      :leave_out(at) => _ = search.try_own(step, :leave_out(at))
    }
  }

  round = json.decode<Saved>(json.encode(Saved(search, 0)))
  expect round.replay() == search and round.listed_trials() == search.trials.size
}

test "nonsense in what was saved doesn't stop the page" (trials: Size, own: List<OwnTrial>) {
  round = Saved { day: rectangle(), trials, own }
  expect round.replay().trials.size <= trials <= round.listed_trials()
}

// Her moves are saved as positions in the search's routes. If the search ever broke a tie another
// way, a round that she had already saved would come back with other routes.
test "a round that the first release saved has the routes that it had then" {
  text = concat([
    `{"day":{"office":{"east":2,"north":2},"leaves_at":480,"back_by":1020,"minutes_per_block":2,`,
    `"restaurants":[{"name":"Bakery","spot":{"east":5,"north":2},"visit_minutes":10,`,
    `"hours":[{"from":0,"until":1439}]},{"name":"Grill","spot":{"east":5,"north":6},`,
    `"visit_minutes":10,"hours":[{"from":0,"until":1439}]},{"name":"Cafe",`,
    `"spot":{"east":2,"north":6},"visit_minutes":10,`,
    `"hours":[{"from":480,"until":519},{"from":600,"until":660}]}]},"trials":8,"own":[`,
    `{"earlier":3,"from":1,"move":{"insert":[2,1]}},`,
    `{"earlier":4,"from":3,"move":{"reverse":[0,1]}},`,
    `{"earlier":5,"from":5,"move":{"relocate":[0,2]}},`,
    `{"earlier":6,"from":6,"move":{"leave_out":0}}],"step":4}`,
  ]).utf8_lossy()
  expect routes_tried(text)
    == [[0], [1, 0], [2, 1, 0], [0, 2], [1, 2, 0], [2, 0, 1], [0, 1], [0, 1, 2]]
}

fn routes_tried(text: Str) -> List<List<Size>> {
  round = reading.from_storage(text) else return []
  round.replay().trials.map(trial => trial.order.route)
}

test "a trade that's listed as hers isn't made" {
  text = json.fill(
    `{"day":?,"trials":2,"own":[{"earlier":1,"from":1,"move":{"trade":{"off":0,"first":{"restaurant":1,"at":0}}}}]}`,
    rectangle(),
  )
  expect routes_tried(text) == [[0]]
}

// The last release without trades gave these for the results of drawn days: the trials, the
// versions, and a checksum of every route that was tried.
const earlier_results: List<(Size, Size, Int)> = [
  (57, 13, 589123), (146, 16, 737497), (94, 6, 270530), (92, 11, 291782), (51, 6, 301354),
  (48, 13, 32024), (67, 9, 63277), (40, 8, 382127), (39, 8, 982498), (64, 10, 374788),
  (64, 9, 925428), (91, 10, 255505),
]

test "a round from before there were trades has the same trials, and opens on its result" {
  var can_go_on = 0
  for seed, (trials, version, checksum) in earlier_results {
    round = Saved { day: likely_day(u32(seed), 10), trials, step: trials + 1 }
    search = round.replay()
    var sum = 0
    for stop in search.trials.flat_map(trial => trial.order.route) {
      sum = (sum * 31 + stop + 1) % 1_000_003
    }

    expect (search.trials.size, search.newest(), sum) == (trials, version, checksum)
    expect steps.reopened(search, round.step) == trials + 1
    if not search.is_finished() { can_go_on += 1 }
  }

  expect can_go_on > 0
}
