// The page's state: the search so far, and the step of it that she's looking at.
import storage
import widgets/toasts
import ./day { Day, Restaurant }
import ./draft { can_be_told_apart, removed_from }
import ./frame { Frame }
import ./order { Move }
import ./playback
import ./sample { sample_day }
import ./saved { Saved }
import ./shared_undo

// Earlier releases kept the round here.
live earlier = storage.slot("round", Saved { day: sample_day }, from_text: saved.from_storage)

// A browser that's killed can lose a minute of saves from any other area.
live stored = storage.slot(
  "round",
  Saved { day: sample_day },
  area: :unsent,
  from_text: saved.from_storage,
  on.outside_change: follow_other_tab(),
)

// An earlier release's round only stands in until the first save, and never for a damaged one.
live has_saved = @stored.found is not none or @stored.is_unreadable
live kept_round = if @has_saved { @stored.value } else { @earlier.value }
live is_unreadable = if @has_saved { @stored.is_unreadable } else { @earlier.is_unreadable }

pub var log = @kept_round.replay()
var step: Size = @kept_round.step_in(@log)
pub var is_playing = false

// How many trials Play passed over on its way to this step.
pub var passed_over = 0

pub live today = @log.day
pub live shown = Frame(@log, @step)

// What's kept stays unreadable if a save fails, though she has gone on to a day of her own.
pub live has_sample_instead = @is_unreadable and @today == sample_day

// She's past the last trial. The search has finished, unless this is an earlier release's result
// and a trade is now possible.
pub live is_at_result = @step > @log.trials.size
pub live last_step = if @is_at_result { @log.trials.size + 1 } else { @log.last_step() }
pub live is_at_end = @log.is_finished() and @step == @last_step

// The step that going forward starts from. A trade takes the step of the result that it follows.
live last_seen = min(@step, @log.trials.size)

// The page tests check these after every event.
tested claim @step <= @log.last_step()
  or (@step == @last_step and @log.has_no_single_move_left() and not @log.is_finished())

tested claim can_be_told_apart(@today)

// If the search depends on what has changed, the old versions may not keep the new day's hours, so
// it starts again. If she was looking at the result, she gets the new one at once.
pub fn change_day(day: Day) {
  if day == @today { return }
  catch_up()
  if day.as_searched() == @today.as_searched() {
    return replace_round(Saved { ..Saved(@log, @step), day })
  }

  wants_result = @is_at_result
  tell_of_dropped(@log.own_versions())
  replace_round(Saved { day })
  if wants_result { skip_to_result() }
}

// It's a warning so that later notices don't push it out.
fn tell_of_dropped(versions: Int) {
  if versions == 0 { return }
  (were, them) = if versions == 1 { ("version was", "it") } else { ("versions were", "them") }
  toasts.show(
    "Your own {were} dropped, since the search has started again. Undo brings {them} back.",
    kind: :warning,
    duration: 10s,
  )
}

pub fn replace_round(round: Saved) {
  catch_up()
  shared_undo.record(Saved(@log, @step))
  restore(round)
  save()
}

pub fn undo_change() {
  catch_up()
  restore(shared_undo.undo(Saved(@log, @step)) else return)
  save()
}

pub fn redo_change() {
  catch_up()
  restore(shared_undo.redo(Saved(@log, @step)) else return)
  save()
}

// This doesn't save, or the two tabs would echo each other.
fn follow_other_tab() {
  // If that tab had no room to store its Undo, this one's would skip its change.
  if @kept_round.day != @today { shared_undo.load() }
  restore(@kept_round)
}

// The slot reports no change if it held nothing before, as while an earlier release's round shows.
task follow_damage {
  run while @stored.is_unreadable

  follow_other_tab()
}

// A frozen tab misses what others save, and its next step would then write over that.
fn catch_up() {
  @stored.read_again()
  shared_undo.catch_up()
}

task catch_up_on_waking {
  loop {
    await Window.wait_for(["visibilitychange", "pageshow", "focus"])
    catch_up()
  }
}

fn restore(round: Saved) {
  pause()
  @passed_over = 0
  @log = round.replay()
  @step = round.step_in(@log)
  tell_if_cut_short(round)
}

task check_kept_round { tell_if_cut_short(@kept_round) }

// The notice stays until it's dismissed, since she may not be looking at the tab when it opens.
fn tell_if_cut_short(round: Saved) {
  listed = round.listed_trials()
  lost = listed - @log.trials.size
  if lost == 0 { return }
  toasts.show(
    "The round was opened as far as it goes: {lost} of its {listed.with_noun("trial", "trials")} "
      + "couldn't be made again.",
    kind: :warning,
    duration: 0s,
  )
}

fn save() {
  if not save_round() { shared_undo.make_room_for(() => save_round()) }
  if not @stored.has_failed { shared_undo.save() }
}

fn save_round() -> Bool {
  @stored.set(Saved(@log, @step))
  not @stored.has_failed
}

pub fn remove_restaurant(seen: Restaurant) {
  catch_up()
  change_day(removed_from(@today, seen))
  toasts.show("{seen.name} has been removed. Undo brings it back.")
}

pub fn pause() { @is_playing = false }

// Whenever she moves by hand, playing stops, so that she can look at what she chose.
pub fn go_to(wanted: Int) {
  pause()
  @passed_over = 0
  @step = wanted.clamp(0, @last_step)
  save()
}

pub fn step_back() { go_to(@step - 1) }

pub fn step_forward() {
  from = @last_seen
  if from == @log.trials.size { @log.try_next() }
  go_to(from + 1)
}

pub fn skip_to_next_version() {
  from = @last_seen
  while not @log.is_finished() and @log.versions[@log.newest()].step <= from { @log.try_next() }
  go_to(@log.versions.first_where(version => version.step > from)?.step else @last_step)
}

pub fn skip_to_result() {
  @log.finish()
  go_to(@last_step)
}

pub fn try_own(move: Move) {
  if @log.try_own(@step, move) { go_to(@log.trials.size) }
}

pub fn play_or_pause() {
  if @is_playing { return pause() }
  if @is_at_end { go_to(0) }
  play_step()
}

// Playing saves with nobody there to wake the tab, so it looks for another tab's change first.
pub fn play_on() {
  catch_up()
  if @is_playing { play_step() }
}

fn play_step() {
  from = @last_seen
  next = playback.next_step(edit @log, from)
  go_to(next)
  @passed_over = next - from - 1
  @is_playing = not @is_at_end
}
