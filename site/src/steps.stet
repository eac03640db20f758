// What each step of a search means. Step 0 is the empty route, each trial is a step, and the step
// past the last trial is a result.
//
// A search only goes on to that step once it has finished. But releases without trades finished as
// soon as no single move was left, and a round that one saved at its result still opens there. If a
// trade is now possible, that's a *saved result*. She can print it, or go forward to the trade,
// which then takes its step.
import ./search { Search }

// `invites_printing` makes Print the main button, and `is_end` means that there's no way forward.
pub table Stage  | is_past_trials: Bool | invites_printing: Bool | is_end: Bool {
  nothing_to_try | false                | true                   | true
  start          | false                | false                  | false
  trial          | false                | false                  | false
  saved_result   | true                 | true                   | false
  final_result   | true                 | true                   | true
}

pub fn stage_at(search: Search, step: Size) -> Stage {
  claim result.is_past_trials == (step > search.trials.size)

  // She's never stopped while there's a step to go on to, or the search could make one.
  claim result.is_end == (search.is_finished() and step >= last_in_reach(search, 0))

  if step > search.trials.size {
    return if search.is_finished() { :final_result } else { :saved_result }
  }

  if step > 0 { return :trial }
  if search.is_finished() and search.trials.is_empty() { :nothing_to_try } else { :start }
}

// The last step that she can go to from this one without a new trial. A saved result is only in
// reach while she's on it.
pub fn last_in_reach(search: Search, from: Size) -> Size {
  has_result = from > search.trials.size or (search.is_finished() and not search.trials.is_empty())
  if has_result { search.trials.size + 1 } else { search.trials.size }
}

// Going forward counts from here, so that it doesn't skip the trade after a saved result.
pub fn trials_up_to(search: Search, step: Size) -> Size { min(step, search.trials.size) }

// The step to open a round on, once its search has been made again.
pub fn reopened(search: Search, saved: Size) -> Size {
  claim result <= search.trials.size + 1 and can_show(search, result)
  claim if saved <= last_in_reach(search, 0) { result == saved }
  claim if saved > search.trials.size and search.has_no_single_move_left() {
    search.version_at(result) == search.newest() and search.trial_at(result) is none
  }

  has_result = search.has_no_single_move_left() and not search.trials.is_empty()
  min(saved, if has_result { search.trials.size + 1 } else { search.trials.size })
}

// Whether it's the start, a trial, or a result that this release or an earlier one would reach.
// Only claims use this.
pub fn can_show(search: Search, step: Size) -> Bool {
  if step <= search.trials.size { return true }
  step == search.trials.size + 1
    and search.has_no_single_move_left()
    and not search.trials.is_empty()
}
