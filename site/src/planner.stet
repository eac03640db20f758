// The round that's open: its search so far, and the step of it that she's looking at. She moves
// through it by hand or by Play, and each move is saved.
import ./day { can_be_told_apart }
import ./frame { Frame }
import ./kept_round
import ./notices
import ./order { Move }
import ./playback
import ./sample { sample_day }
import ./saved { Saved }
import ./steps

pub var search = kept_round.latest.replay()
var step: Size = steps.reopened(@search, kept_round.latest.step)
pub var is_playing = false

// How many trials Play passed over on its way to this step.
pub var passed_over = 0

pub live today = @search.day
pub live shown = Frame(@search, @step)
pub live stage = steps.stage_at(@search, @step)
pub live last_in_reach = steps.last_in_reach(@search, @step)

// What's kept stays unreadable if a save fails, though she has gone on to a day of her own.
pub live has_sample_instead = kept_round.is_unreadable and @today == sample_day

// The page tests check these after every event.
tested claim steps.can_show(@search, @step)
tested claim can_be_told_apart(@today)

// The open round, in the form in which it's saved.
pub fn round() -> Saved { Saved(@search, @step) }

// Shows another round. To have it saved, and Undo take it back, go through changes.stet.
pub fn open(other: Saved) {
  pause()
  @passed_over = 0
  @search = other.replay()
  @step = steps.reopened(@search, other.step)
  tell_if_cut_short(other)
}

task check_first_round { tell_if_cut_short(kept_round.latest) }

fn tell_if_cut_short(opened: Saved) {
  notices.tell_if_cut_short(listed: opened.listed_trials(), made: @search.trials.size)
}

pub fn pause() { @is_playing = false }

// Whenever she moves by hand, playing stops, so that she can look at what she chose.
pub fn go_to(wanted: Int) {
  pause()
  @passed_over = 0
  @step = wanted.clamp(0, @last_in_reach)
  kept_round.save(round())
}

pub fn step_back() { go_to(@step - 1) }

pub fn step_forward() {
  from = steps.trials_up_to(@search, @step)
  if from == @search.trials.size { @search.try_next() }
  go_to(from + 1)
}

pub fn skip_to_next_version() {
  from = steps.trials_up_to(@search, @step)
  while not @search.is_finished() and @search.versions[@search.newest()].step <= from {
    @search.try_next()
  }

  go_to(@search.versions.first_where(version => version.step > from)?.step else @last_in_reach)
}

pub fn skip_to_result() {
  @search.finish()
  go_to(@last_in_reach)
}

pub fn try_own(move: Move) {
  if @search.try_own(@step, move) { go_to(@search.trials.size) }
}

pub fn play_or_pause() {
  if @is_playing { return pause() }
  if @stage.is_end { go_to(0) }
  play_step()
}

// Playing saves with nobody there to wake the tab, so it looks for another tab's change first.
pub fn play_on() {
  kept_round.catch_up()
  if @is_playing { play_step() }
}

fn play_step() {
  from = steps.trials_up_to(@search, @step)
  next = playback.next_step(edit @search, from)
  go_to(next)
  @passed_over = next - from - 1
  @is_playing = not @stage.is_end
}
