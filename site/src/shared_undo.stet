// Keeps Undo in the browser, where every tab shares it. It's under a key of its own, so that damage
// to it can't cost her the round.
import json
import storage
import ./history { History }
import ./saved { Saved }

const key = "undo"

// Storing the whole history could fill the storage, and would slow every save.
const stored_changes = 40

// What was in the storage when this tab last looked or wrote.
var text = Storage.get(:unsent, key)
var rounds = history.from_storage(@text else "")
var is_saved = true

live other_tabs = storage.watch(key, on.outside_change: catch_up())

pub live can_undo = not @rounds.past.is_empty()
pub live can_redo = not @rounds.future.is_empty()

pub fn record(before: Saved) {
  @rounds.record(before)
  @is_saved = false
}

pub fn undo(current: Saved) -> Saved? {
  round = try @rounds.undo(current)
  @is_saved = false
  round
}

pub fn redo(current: Saved) -> Saved? {
  round = try @rounds.redo(current)
  @is_saved = false
  round
}

// This tab may hold more than is stored, which it keeps until another tab stores something else.
pub fn catch_up() {
  if Storage.get(:unsent, key) != @text { load() }
}

fn load() {
  @text = Storage.get(:unsent, key)
  @rounds = history.from_storage(@text else "")
  @is_saved = true
}

// Call this once the round has been saved, so that what's stored always leads up to that round.
pub fn save() {
  if @is_saved { return }
  @is_saved = write(json.encode(@rounds.within(stored_changes)))
}

fn write(new_text: Str?) -> Bool {
  is_written = Storage.set(:unsent, key, new_text)
  if is_written { @text = new_text }
  is_written
}
