// Which trials Play shows. On a full day most are insertions that fail, and a few of those are
// enough.
import ./search { Search }

const shown_in_a_row = 3

// The step that Play shows after this one. It makes the trials up to there.
pub fn next_step(edit search: Search, from: Size) -> Int {
  claim result > from
  claim every step in from + 1..result { follows_three_like_it(search, step) }
  claim not follows_three_like_it(search, result)

  // She never misses a version, a reordering or a trial of her own.
  claim every earlier, trial in search.trials {
    if from <= earlier < result - 1 {
      trial.verdict != :kept and trial.move is :insert(_, _) and trial.own_from is none
    }
  }

  is_hurrying = every back in 0..shown_in_a_row { is_rejected_insertion(search, from - back) }
  var step: Int = from
  loop {
    if step == search.trials.size { search.try_next() }
    step += 1
    if not (is_hurrying and is_rejected_insertion(search, step)) { return step }
  }
}

// Only the search's trials count, and not hers.
fn is_rejected_insertion(search: Search, step: Int) -> Bool {
  trial = search.trials.get(step - 1) else return false
  trial.move is :insert(_, _) and trial.verdict != :kept and trial.own_from is none
}

spec fn follows_three_like_it(search: Search, step: Int) -> Bool {
  every other in step - 3..=step { is_rejected_insertion(search, other) }
}
