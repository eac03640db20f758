import ./day { Day }
import ./helpers { morning_day }

// A release without trades stopped after five of its ten trials.
fn morning_after(trials: Int) -> Search {
  var search = Search(morning_day())
  for _ in 0..trials { search.try_next() }
  search
}

test "a round opens past its last trial only where some release had a result" {
  for (trials, step, stage) in [
    (0, 0, Stage.start),
    (4, 4, Stage.trial),
    (5, 6, Stage.saved_result),
    (6, 6, Stage.trial),
    (10, 11, Stage.final_result),
  ] {
    search = morning_after(trials)
    expect reopened(search, 99) == step and stage_at(search, Size(step)) == stage
  }
}

test "a saved result is in reach only while she's on it, and the final one from anywhere" {
  expect last_in_reach(morning_after(5), 6) == 6 and last_in_reach(morning_after(5), 5) == 5
  expect last_in_reach(morning_after(10), 0) == 11
}

test "a day with no restaurants has no step but the first" {
  search = Search(Day {})
  expect reopened(search, 1) == 0 and last_in_reach(search, 0) == 0
  expect stage_at(search, 0) == :nothing_to_try
}
