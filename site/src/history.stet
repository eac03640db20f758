// The rounds that Undo and Redo bring back.
import json { Json }
import ./day { can_be_told_apart }
import ./saved { Saved }

const most_changes = 1000

// In each list, the round that would come back first is the last.
pub data History { past: List<Saved> = [], future: List<Saved> = [] }
pub History is Json { is_saved = true }

// `before` is the round that a change has replaced.
pub fn History.record(edit self, take before: Saved) {
  claim @past.last() == old before and @future.is_empty()
  claim @past == old @past + [old before]
    or (@past.size >= most_changes and @past == (old @past)[1..] + [old before])

  if @past.size >= most_changes { _ = @past.remove(0) }
  @past.push(before)
  @future.clear()
}

// Trades the current round for the one before it, or returns none if there isn't one.
pub fn History.undo(edit self, current: Saved) -> Saved? {
  claim (result is none) == old @past.is_empty()
  claim if result is some(round) {
    old @past == @past + [round] and @future == old @future + [current]
  } else {
    self == old self
  }

  round = try @past.pop()
  @future.push(current)
  round
}

pub fn History.redo(edit self, current: Saved) -> Saved? {
  claim (result is none) == old @future.is_empty()
  claim if result is some(round) {
    old @future == @future + [round] and @past == old @past + [current]
  } else {
    self == old self
  }

  round = try @future.pop()
  @past.push(current)
  round
}

// Just the rounds that this many presses of Undo or of Redo would reach.
pub fn History.within(self, presses: Size) -> History {
  claim result.past == @past[@past.size - min(presses, @past.size)..]
  claim result.future == @future[@future.size - min(presses, @future.size)..]

  History {
    past: @past[max(@past.size - presses, 0)..],
    future: @future[max(@future.size - presses, 0)..],
  }
}

// The history in the browser's storage, or an empty one if it's damaged.
pub fn from_storage(text: Str) -> History {
  claim every round in result.past + result.future { can_be_told_apart(round.day) }

  // Nothing is thrown away but a damaged history.
  claim if json.try_decode<History>(text) is some(stored) {
    result == stored
      or any round in stored.past + stored.future { not can_be_told_apart(round.day) }
  }

  kept = json.try_decode<History>(text) else return History {}
  if (kept.past + kept.future).all(round => can_be_told_apart(round.day)) {
    kept
  } else {
    History {}
  }
}
