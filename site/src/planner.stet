// The round that's open: its search so far, and the step of it that she's looking at. She moves
// through it by hand or by Play, and each move is saved.
import ./draft { can_be_told_apart }
import ./frame { Frame }
import ./kept_round
import ./notices
import ./order { Move }
import ./playback
import ./sample { sample_day }
import ./saved { Saved }

pub var search = kept_round.latest.replay()
var step: Size = kept_round.latest.step_in(@search)
pub var is_playing = false

// How many trials Play passed over on its way to this step.
pub var passed_over = 0

pub live today = @search.day
pub live shown = Frame(@search, @step)

// What's kept stays unreadable if a save fails, though she has gone on to a day of her own.
pub live has_sample_instead = kept_round.is_unreadable and @today == sample_day

// She's past the last trial. The search has finished, unless this is an earlier release's result
// and a trade is now possible.
pub live is_at_result = @step > @search.trials.size
pub live last_step = if @is_at_result { @search.trials.size + 1 } else { @search.last_step() }
pub live is_at_end = @search.is_finished() and @step == @last_step

// The step that going forward starts from. A trade takes the step of the result that it follows.
live last_seen = min(@step, @search.trials.size)

// The page tests check these after every event.
tested claim @step <= @search.last_step()
  or (@step == @last_step and @search.has_no_single_move_left() and not @search.is_finished())

tested claim can_be_told_apart(@today)

// The open round, in the form in which it's saved.
pub fn round() -> Saved { Saved(@search, @step) }

// Shows another round. To have it saved, and Undo take it back, go through changes.stet.
pub fn open(other: Saved) {
  pause()
  @passed_over = 0
  @search = other.replay()
  @step = other.step_in(@search)
  tell_if_cut_short(other)
}

task check_first_round { tell_if_cut_short(kept_round.latest) }

fn tell_if_cut_short(opened: Saved) {
  notices.tell_if_cut_short(listed: opened.listed_trials(), made: @search.trials.size)
}

pub fn pause() { @is_playing = false }

// Whenever she moves by hand, playing stops, so that she can look at what she chose.
pub fn go_to(wanted: Int) {
  pause()
  @passed_over = 0
  @step = wanted.clamp(0, @last_step)
  kept_round.save(round())
}

pub fn step_back() { go_to(@step - 1) }

pub fn step_forward() {
  from = @last_seen
  if from == @search.trials.size { @search.try_next() }
  go_to(from + 1)
}

pub fn skip_to_next_version() {
  from = @last_seen
  while not @search.is_finished() and @search.versions[@search.newest()].step <= from {
    @search.try_next()
  }

  go_to(@search.versions.first_where(version => version.step > from)?.step else @last_step)
}

pub fn skip_to_result() {
  @search.finish()
  go_to(@last_step)
}

pub fn try_own(move: Move) {
  if @search.try_own(@step, move) { go_to(@search.trials.size) }
}

pub fn play_or_pause() {
  if @is_playing { return pause() }
  if @is_at_end { go_to(0) }
  play_step()
}

// Playing saves with nobody there to wake the tab, so it looks for another tab's change first.
pub fn play_on() {
  kept_round.catch_up()
  if @is_playing { play_step() }
}

fn play_step() {
  from = @last_seen
  next = playback.next_step(edit @search, from)
  go_to(next)
  @passed_over = next - from - 1
  @is_playing = not @is_at_end
}
