import json
import test_tabs { css, open_tab }
import ./day { Day }
import ./helpers { at, kitchen, with_due }
import ./page_helpers { figures, headline, open_day, toggle_leave_later }
import ./saved { Saved }

with test_tabs

test "the map numbers the stops as they go in" {
  tab = open_tab("/")
  expect tab.count(css(".map .marker.unplaced")) == 12 and tab.is_disabled("Previous trial")
  tab.click("Next trial")
  expect tab.texts(css(".map .marker text")) == ["1"]
  expect tab.count(css(".map .leg.added")) == 2
  tab.click("Next trial")
  tab.click("Next trial")
  expect tab.count(css(".map .leg.driven")) == 4
  expect tab.count(css(".map .leg.added")) == 2 and tab.count(css(".map .leg.dropped")) == 1
  tab.click("Previous trial")
  expect tab.count(css(".map .marker.unplaced")) == 10
  tab.click("Skip to result")
  expect tab.count(css(".map .marker.unplaced")) == 1 and tab.is_disabled("Next trial")
}

test "it fits a phone" {
  tab = open_tab("/")
  tab.resize(360, 760)
  tab.click("Skip to result")
  expect not tab.overflows_horizontally(css("html"))
    and not tab.overflows_horizontally(css(".player"))
    and not tab.overflows_horizontally(css(".figures dd"))
  tab.click("Edit Noodle Bar")
  expect not tab.overflows_horizontally(css("dialog"))
}

test "no name is cut off or pushes anything out of sight, on the screen or on paper" {
  name = each("The Golden Dragon, on the corner of High Street", "Cafe".repeat(40))
  day = Day {
    restaurants: [kitchen("{name} 1", 1, 1), kitchen("{name} 2", 9, 1, hours: "05:00-06:00")],
  }

  tab = open_day(if each(false, true) { with_due(day, ["{name} 1", "{name} 2"]) } else { day })
  tab.click("Skip to result")
  for width in [1280, 360] {
    tab.resize(width, 1000)
    for part in ["html", ".story", ".who", ".named", ".restaurants div"] {
      expect not tab.overflows_horizontally(css(part))
    }
  }

  tab.resize(720, 1000)
  tab.set_printing(true)
  expect not tab.overflows_horizontally(css("html, .day-sheet div, .day-sheet li"))
}

// Thirty restaurants whose hours have nothing to do with where they are. More of them fit than a
// data table has on a page by default.
fn crowded_day() -> Day {
  restaurants = List.filled_by(30, i => {
    hour = 6 + i * 5 % 13
    kitchen(
      "Kitchen {i}",
      i * 7 % 25,
      i * 11 % 19,
      hours: "{hour.zero_pad(2)}:00-{(hour + 4).zero_pad(2)}:00",
    )
  })

  Day { leaves_at: at("06:00"), back_by: at("23:00"), restaurants }
}

test "the largest round is planned and printed in full, and takes no more" {
  set_time_limit(120s)
  tab = open_tab("/")
  tab.store(:unsent, "round", json.encode(Saved { day: crowded_day() }))
  tab.click("Skip to result")
  expect headline(tab) == "Result Version 44 makes 30 stops in 471 min of driving"

  // Single moves get this far, and a trade brings in the last.
  tab.click("Version 35: 29 stops, 457 min of driving")
  tab.click("Next kept move")
  expect headline(tab).starts_with("Kept Trade: Move") and figures(tab)[2] == "30 of 30"
  tab.click("Version 35: 29 stops, 457 min of driving")
  expect tab.count(css(".timeline li")) == 30 and tab.count(css(".restaurants tbody tr")) == 30
  tab.click("Add restaurant")
  tab.click("Save")
  expect tab.is_visible("A round can have 30 restaurants at most.")
  tab.set_printing(true)
  expect tab.count(css(".day-sheet tbody tr")) == 29 and tab.count(css(".day-sheet li")) == 1
}

test "the largest round keeps its result when she leaves later" {
  set_time_limit(120s)
  tab = open_day(Day { ..crowded_day(), leaves_at: at("04:00") })
  tab.click("Skip to result")
  expect figures(tab) == ["471 min", "241 min", "30 of 30", "04:00", "20:52"]
  toggle_leave_later(tab)
  expect headline(tab) == "Result Version 44 makes 30 stops in 471 min of driving"
  expect figures(tab) == ["471 min", "29 min", "30 of 30", "07:32", "20:52"]
}

test "nothing that she presses at random breaks the page" {
  set_time_limit(180s)
  tab = open_tab("/")
  tab.click("Skip to result")
  tab.run_random_steps(80)
}
