import test_tabs { css, open_tab, wait }
import ./day { Restaurant }
import ./helpers { kitchen, noon_day, small_day }
import ./page_helpers {
  Door, choose_file, figures, headline, kept_day, make_her_version, notices, open_by, open_day,
  open_kept, shows_her_version, unplaced,
}
import ./saved { OwnTrial }

with test_tabs

test "she starts from an empty grid, and goes back to the sample" {
  tab = open_tab("/")
  tab.click("New round")
  expect headline(tab) == "Start No restaurants yet"
  expect tab.is_disabled("Play") and tab.is_disabled("Print version 0")
  tab.click("Add restaurant")
  tab.type("Name", "Pho 88")
  tab.click("Save")
  tab.click("Skip to result")
  expect figures(tab) == ["34 min", "43 min", "1 of 1", "08:00", "09:47"]
  tab.click("Load the sample")
  expect unplaced(tab).size == 12
}

test "a new round keeps her hours, her speed and her office" {
  tab = open_tab("/")
  tab.click("Your day")
  tab.type("Leave the office at", "07:15")
  tab.type("Be back by", "15:45")
  tab.type("Minutes to drive a block", "3")
  tab.click("Save")
  tab.click("New round")
  expect headline(tab) == "Start No restaurants yet"
  tab.click("Your day")
  expect tab.value("Leave the office at") == "07:15" and tab.value("Be back by") == "15:45"
  expect tab.value("Minutes to drive a block") == "3"
  expect tab.value("Office, blocks east") == "9" and tab.value("Office, blocks north") == "7"
}

test "a downloaded round opens in another browser, at the same version" {
  tab = open_tab("/")
  tab.click("Skip to result")
  tab.click("Version 12: 11 stops, 151 min of driving")
  tab.click("Download")
  other = open_tab("/", browser: "phone")
  other.click("New round")
  choose_file(other, "monday.json", tab.downloads()[0].body)
  expect other.texts(css("main")) == tab.texts(css("main"))
}

test "a file keeps her own trials" {
  set_time_limit(120s)
  tab = open_day(small_day())
  make_her_version(tab)
  tab.click("Download")
  other = open_tab("/", browser: "phone")
  choose_file(other, "monday.json", tab.downloads()[0].body)
  expect shows_her_version(other)
  expect notices(other) == ["The file is open. Undo brings back the round that you had."]
}

test "a file that isn't a proper round is turned down" {
  tab = open_tab("/")
  choose_file(tab, "notes.json", "[1, 2]")
  expect tab.has_text(css(".toast"), "It isn't a round from this page.")
  twins = Saved { day: Day { restaurants: [kitchen("Cafe", 1, 1), kitchen("Cafe", 2, 2)] } }
  choose_file(tab, "twins.json", json.encode(twins))
  expect tab.has_text(css(".toast"), "Cafe is already on this round.")
  expect unplaced(tab).size == 12
}

test "a file whose restaurant wouldn't get through the form is turned down, with the reason" {
  tab = open_day(noon_day())
  cafe = noon_day().restaurants[2]
  (edited, reason) = each(
    (
      Restaurant { ..cafe, name: "grill" },
      "grill is already on this round. Add its street to tell the two apart.",
    ),
    (Restaurant { ..cafe, hours: [] }, "Say when the kitchen can receive you."),
    (
      Restaurant { ..cafe, spot: noon_day().office },
      "The office is on that corner. Use the next one.",
    ),
  )
  var day = noon_day()
  day.restaurants[2] = edited
  choose_file(tab, "edited.json", json.encode(Saved { day }))
  expect notices(tab) == ["That file wasn't opened. {reason}"]
  expect kept_day(tab) == noon_day() and unplaced(tab) == ["Bakery", "Grill", "Cafe"]
  expect tab.is_disabled("Undo")
}

// The small day's three trials, one of hers that's impossible, and one more.
fn cut_short() -> Text {
  json.fill(
    `{"day":?,"trials":5,"own":[{"earlier":3,"from":3,"move":{"reverse":[0,7]}}],"step":5}`,
    small_day(),
  )
}

fn shortfall(lost: Int, listed: Int) -> Text {
  "The round was opened as far as it goes: {lost} of its {listed} trials couldn't be made again."
}

test "she's told how many of a file's trials couldn't be made again" {
  tab = open_tab("/")
  choose_file(tab, "edited.json", cut_short())
  expect tab.texts(css(".versions b")) == ["0 min", "12 min", "24 min", "28 min"]
  expect notices(tab).has(shortfall(2, 5))
}

test "she's told the same of the round that the browser kept" {
  tab = open_kept(cut_short())
  expect tab.texts(css(".versions b")) == ["0 min", "12 min", "24 min", "28 min"]
  expect notices(tab) == [shortfall(2, 5)]
}

test "however a round comes in, each of its trials is either made or counted in a notice" {
  good = OwnTrial { earlier: 3, from: 1, move: :insert(2, 1) }
  bad = OwnTrial { earlier: 0, from: 0, move: :leave_out(0) }
  cases: List<(Size, List<OwnTrial>, Int)> = [
    (5, [good], 5),
    (9, [], 9),  // The search ends before it has made so many.
    (4, [bad, good], 4),
    (3, [good], 4),  // Hers comes after the last that's counted.
    (4, [good, good], 5),
  ]
  (trials, own, listed) = cases[each(0..cases.size)]
  tab = open_by(Door.all[each(0..Door.all.size)], json.encode(Saved {
    day: small_day(),
    trials,
    own,
  }))

  made = tab.texts(css(".tally b"))[0].cut(' ').0.to_int() else panic("It counts the trials.")
  wait(1m)  // She may not be looking at the tab when it opens.
  expect notices(tab) == if made == listed { [] } else { [shortfall(listed - made, listed)] }
}
