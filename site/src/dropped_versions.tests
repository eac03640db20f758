// Which changes drop her versions, and what she's told of that.
import json
import test_tabs { BrowserTab, css, open_tab, wait }
import ./app
import ./helpers { rectangle, small_day, with_her_own_version }
import ./page_helpers {
  change_field, field_edits, fill_in, leave_later, make_her_version, notices, open_day, open_kept,
  save_edit, shows_her_version,
}
import ./saved { Saved }
import ./search { Search }

with test_tabs

test "an edit keeps her versions unless the search depends on it, and then Undo has them" {
  (form, change) = field_edits[each(0..field_edits.size)]
  tab = open_kept(json.encode(with_her_own_version()))
  versions = tab.texts(css(".versions li"))
  tab.click(form)
  expect tab.count(css("dialog input")) == field_edits.count(other => other.0 == form)
  change_field(tab, change)
  tab.click("Save")
  if change is not :fill("Name", _) and change != :toggle(leave_later) {
    expect tab.count(css(".versions li")) == 1
    tab.click("Undo")
  }

  tab.reload()
  expect tab.texts(css(".versions li")) == versions and tab.is_visible("Print version 4")
}

const dropped =
  "Your own version was dropped, since the search has started again. Undo brings it back."

test "she's told when an edit drops a version of her own" {
  set_time_limit(120s)
  tab = open_day(small_day())
  fill_in(tab, "Edit Grill", "Visit (minutes)", "11")
  tab.click("Undo")
  make_her_version(tab)
  fill_in(tab, "Edit Grill", "Name", "Steak House")
  expect notices(tab).is_empty()
  fill_in(tab, "Edit Steak House", "Visit (minutes)", "11")
  expect tab.count(css(".versions li")) == 1
  expect notices(tab) == [dropped]
  tab.click("Undo")
  expect shows_her_version(tab)
}

// The rectangle's finished search, with trials of hers that were kept and one that wasn't.
fn with_own_trials(kept: Int, step: Size) -> Saved {
  var tried = Search(rectangle())
  tried.finish()
  _ = tried.try_own(3, :leave_out(0))
  for at in 0..kept { _ = tried.try_own(1, :insert(2, at)) }
  tried.finish()
  Saved(tried, step)
}

// Every way to change the day: each field of the forms, the map's keys and drag, and both Removes.
fn change_by(tab: BrowserTab, way: Int) {
  if field_edits.get(way) is some((form, change)) { return save_edit(tab, form, change) }
  match way - field_edits.size {
    0 => tab.press_in("Grill, 5 east and 6 north", "up")
    1 => tab.press_in("Office, 2 east and 2 north", "up")
    2 => tab.drag("Grill, 5 east and 6 north", css(".map"))
    3 => tab.click("Remove Grill")
    4 => for button in ["Edit Grill", "Remove"] { tab.click(button) }
    else => {
      tab.click("Add restaurant")
      tab.type("Name", "Pho 88")
      tab.click("Save")
    }
  }
}

test "a change to the day brings the notice just when a version of her own is gone" {
  set_time_limit(120s)
  way = each(0..field_edits.size + 6)
  tab = open_tab("/")
  for kept in 0..=2 {
    // She's looking at the search's first version, at the result, or at a trial of her own.
    round = with_own_trials(kept, step: [1, 99, 4][(way + kept) % 3])
    tab.store(:unsent, "round", json.encode(round))
    wait(1m)  // The last notice goes meanwhile.
    change_by(tab, way)
    after = json.decode<Saved>(tab.stored(:unsent, "round") else "nothing")
    expect after.day != round.day
    told = notices(tab).filter(notice => not notice.starts_with("Grill has been removed."))
    expect told == match (kept, after.own == round.own) {
      (0, _) | (_, true) => []
      (1, false) => [dropped]
      else => [
        "Your own versions were dropped, since the search has started again. Undo brings them back.",
      ]
    }
  }
}
