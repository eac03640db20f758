// What she's told when something has happened to her round.
import widgets/toasts

pub fn tell_of_removal(name: Str) { toasts.show("{name} has been removed. Undo brings it back.") }

// It's a warning so that later notices don't push it out.
pub fn tell_of_dropped(versions: Int) {
  if versions == 0 { return }
  (were, them) = if versions == 1 { ("version was", "it") } else { ("versions were", "them") }
  toasts.show(
    "Your own {were} dropped, since the search has started again. Undo brings {them} back.",
    kind: :warning,
    duration: 10s,
  )
}

// The notice stays until it's dismissed, since she may not be looking at the tab when it opens.
pub fn tell_if_cut_short(listed: Int, made: Int) {
  lost = listed - made
  if lost == 0 { return }
  toasts.show(
    "The round was opened as far as it goes: {lost} of its {listed.with_noun("trial", "trials")} "
      + "couldn't be made again.",
    kind: :warning,
    duration: 0s,
  )
}
