// Keeps the round in the browser, where every tab shares it, and has this tab follow the others.
import storage
import ./planner
import ./reading
import ./sample { sample_day }
import ./saved { Saved }
import ./shared_undo

// The earliest releases kept the round here.
live earlier = storage.slot("round", Saved { day: sample_day }, from_text: reading.from_storage)

// A browser that's killed can lose a minute of saves from any other area.
live stored = storage.slot(
  "round",
  Saved { day: sample_day },
  area: :unsent,
  from_text: reading.from_storage,
  on.outside_change: follow_other_tab(),
)

// An earlier release's round only stands in until the first save, and never for a damaged one.
live has_saved = @stored.found is not none or @stored.is_unreadable

// This is the sample if nothing is kept, or if what's kept is unreadable.
pub live latest = if @has_saved { @stored.value } else { @earlier.value }
pub live is_unreadable = if @has_saved { @stored.is_unreadable } else { @earlier.is_unreadable }

// This writes over whatever is kept, even if this tab hasn't heard of it.
pub fn save(round: Saved) {
  if not write(round) { shared_undo.make_room_for(() => write(round)) }
  if not @stored.has_failed { shared_undo.save() }
}

fn write(round: Saved) -> Bool {
  @stored.set(round)
  not @stored.has_failed
}

// A frozen tab misses what others save, and its next save would then write over that. So this has
// to come first in every change to the round, all of which are in changes.stet, and in each timed
// step of Play. Her own steps and trials do without it, since she has woken the tab by then.
// If it finds another round, the planner has opened that by the time that it returns.
pub fn catch_up() {
  @stored.read_again()
  shared_undo.catch_up()
}

task catch_up_on_waking {
  loop {
    await Window.wait_for(["visibilitychange", "pageshow", "focus"])
    catch_up()
  }
}

// This doesn't save, or the two tabs would echo each other.
fn follow_other_tab() {
  // If that tab had no room to store its Undo, this one's would skip its change.
  if @latest.day != planner.today { shared_undo.load() }
  planner.open(@latest)
}

// The slot reports no change if it held nothing before, as while an earlier release's round shows.
task follow_damage {
  run while @stored.is_unreadable

  follow_other_tab()
}
