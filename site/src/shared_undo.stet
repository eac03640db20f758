// Keeps Undo in the browser, where every tab shares it. It's under a key of its own, so that damage
// to it can't cost her the round.
import json
import storage
import ./history { History }
import ./saved { Saved }

const key = "undo"

// Storing the whole history could fill the storage, and would slow every save.
const stored_changes = 40

// What was in the storage when this tab last looked or wrote.
var text = Storage.get(:unsent, key)
var rounds = history.from_storage(@text else "")
var is_saved = true

// Whether a reload would lose rounds that there was no room to store.
pub var lacks_room = false

live other_tabs = storage.watch(key, on.outside_change: catch_up())

pub live can_undo = not @rounds.past.is_empty()
pub live can_redo = not @rounds.future.is_empty()

pub fn record(before: Saved) {
  @rounds.record(before)
  @is_saved = false
}

pub fn undo(current: Saved) -> Saved? {
  round = try @rounds.undo(current)
  @is_saved = false
  round
}

pub fn redo(current: Saved) -> Saved? {
  round = try @rounds.redo(current)
  @is_saved = false
  round
}

// This tab may hold more than is stored, which it keeps until another tab stores something else.
pub fn catch_up() {
  if Storage.get(:unsent, key) != @text { load() }
}

pub fn load() {
  @text = Storage.get(:unsent, key)
  @rounds = history.from_storage(@text else "")
  @is_saved = true
  @lacks_room = false
}

// Call this once the round has been saved, so that what's stored always leads up to that round.
pub fn save() {
  if @is_saved { return }
  var presses: Size = stored_changes
  while presses > 0 and not write(json.encode(@rounds.within(presses))) { presses /= 2 }

  // What was there before would make Undo skip the latest change.
  if presses == 0 { _ = write(none) }
  @is_saved = true
  @lacks_room = presses < min(max(@rounds.past.size, @rounds.future.size), stored_changes)
}

// The round comes first, so this gives it Undo's room. If that's no help, the stored round is still
// the old one, and gets its history back.
pub fn make_room_for(save_round: fn() -> Bool) {
  kept = Storage.get(:unsent, key) else return
  _ = write(none)
  if save_round() { @is_saved = false } else { _ = write(kept) }
}

fn write(new_text: Str?) -> Bool {
  is_written = Storage.set(:unsent, key, new_text)
  if is_written { @text = new_text }
  is_written
}
