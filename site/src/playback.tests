import ./model { likely_day }
import ./sample { sample_day }
import ./steps { stage_at }

// The steps that Play shows, from this one to the result.
fn played(edit search: Search, from: Size) -> List<Size> {
  var shown = List<Size>(), step = from
  while not stage_at(search, step).is_end {
    step = next_step(edit search, step)
    shown.push(step)
  }

  shown
}

type Several = Int where 1 <= it <= 12

test "Play makes the same trials as the search does, and shows all but long runs' ends" (
  seed: u32,
  count: Several,
) {
  var search = Search(likely_day(seed, count)), whole = Search(likely_day(seed, count))
  whole.finish()
  var expected = List<Size>(), run = 0
  for earlier, trial in whole.trials {
    run = if trial.move is :insert(_, _) and trial.verdict != :kept { run + 1 } else { 0 }
    if run <= 3 { expected.push(earlier + 1) }
  }

  expected.push(whole.trials.size + 1)
  expect played(edit search, 0) == expected and search == whole
  expect played(edit search, 0) == expected and search == whole  // This is a replay.
}

test "her own rejected insertions are all shown, and end a run of the search's" {
  var search = Search(sample_day)
  for _ in 0..24 { search.try_next() }
  for _ in 0..4 { _ = search.try_own(20, search.trials[20].move) }
  expect search.trials[20..].all(trial => trial.verdict != :kept)
  expect played(edit search, 22)[..9] == [23, 25, 26, 27, 28, 29, 30, 31, 37]
}
