// How a form or a file is turned down, with a sentence for her.

pub data Problem { message: Text }

pub fn refuse(message: Str) -> never { fail Problem { message } }

// Saving a form that's out of date would silently take back the other tab's change.
pub fn refuse_stale(what: Str) -> never {
  refuse("{what} has been changed in another tab. Cancel, and look at it again.")
}
