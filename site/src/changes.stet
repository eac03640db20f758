// Every change to the round that Undo can take back, and Undo and Redo themselves. Each catches up
// with the other tabs before it changes anything, so its callers needn't.
import ./day { Day, Restaurant }
import ./kept_round
import ./notices
import ./planner
import ./refusal { refuse_stale }
import ./saved { Saved }
import ./shared_undo

// If the search depends on what has changed, the old versions may not keep the new day's hours, so
// it starts again. If she was looking at the result, she gets the new one at once.
pub fn change_day(day: Day) {
  if day == planner.today { return }
  kept_round.catch_up()
  if day.as_searched() == planner.today.as_searched() {
    return replace_round(Saved { ..planner.round(), day })
  }

  wants_result = planner.stage.is_past_trials
  notices.tell_of_dropped(planner.search.own_versions())
  replace_round(Saved { day })
  if wants_result { planner.skip_to_result() }
}

// It's refused if another tab has changed or removed the restaurant since she saw it.
pub fn remove_restaurant(seen: Restaurant) {
  kept_round.catch_up()
  change_day(planner.today.without(seen) else refuse_stale(seen.name))
  notices.tell_of_removal(seen.name)
}

pub fn replace_round(round: Saved) {
  kept_round.catch_up()
  shared_undo.record(planner.round())
  open_and_save(round)
}

pub fn undo() {
  kept_round.catch_up()
  open_and_save(shared_undo.undo(planner.round()) else return)
}

pub fn redo() {
  kept_round.catch_up()
  open_and_save(shared_undo.redo(planner.round()) else return)
}

// What's saved is the round as far as it could be opened.
fn open_and_save(round: Saved) {
  planner.open(round)
  kept_round.save(planner.round())
}
