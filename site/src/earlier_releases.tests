// Rounds that earlier releases saved, which have to open as they did.
import json
import test_tabs { BrowserTab, css, open_blank_tab, wait }
import ./app
import ./day { Day }
import ./helpers { long_day, noon_day, rectangle, routes_tried, with_her_own_version }
import ./model { likely_day }
import ./page_helpers {
  Door, detail, fill_in, headline, leave_later, notices, open_by, open_kept, route, step,
  toggle_leave_later, unplaced, unreadable,
}
import ./sample { sample_day }
import ./saved { Saved }
import ./steps

// Her moves are saved as positions in the search's routes. If the search ever broke a tie another
// way, a round that she had already saved would come back with other routes.
test "a round that the first release saved has the routes that it had then" {
  text = concat([
    `{"day":{"office":{"east":2,"north":2},"leaves_at":480,"back_by":1020,"minutes_per_block":2,`,
    `"restaurants":[{"name":"Bakery","spot":{"east":5,"north":2},"visit_minutes":10,`,
    `"hours":[{"from":0,"until":1439}]},{"name":"Grill","spot":{"east":5,"north":6},`,
    `"visit_minutes":10,"hours":[{"from":0,"until":1439}]},{"name":"Cafe",`,
    `"spot":{"east":2,"north":6},"visit_minutes":10,`,
    `"hours":[{"from":480,"until":519},{"from":600,"until":660}]}]},"trials":8,"own":[`,
    `{"earlier":3,"from":1,"move":{"insert":[2,1]}},`,
    `{"earlier":4,"from":3,"move":{"reverse":[0,1]}},`,
    `{"earlier":5,"from":5,"move":{"relocate":[0,2]}},`,
    `{"earlier":6,"from":6,"move":{"leave_out":0}}],"step":4}`,
  ]).utf8_lossy()
  expect routes_tried(text)
    == [[0], [1, 0], [2, 1, 0], [0, 2], [1, 2, 0], [2, 0, 1], [0, 1], [0, 1, 2]]
}

// The last release without trades gave these for the results of drawn days: the trials, the
// versions, and a checksum of every route that was tried.
const earlier_results: List<(Size, Size, Int)> = [
  (57, 13, 589123), (146, 16, 737497), (94, 6, 270530), (92, 11, 291782), (51, 6, 301354),
  (48, 13, 32024), (67, 9, 63277), (40, 8, 382127), (39, 8, 982498), (64, 10, 374788),
  (64, 9, 925428), (91, 10, 255505),
]

test "a round from before there were trades has the same trials, and opens on its result" {
  var can_go_on = 0
  for seed, (trials, version, checksum) in earlier_results {
    round = Saved { day: likely_day(u32(seed), 10), trials, step: trials + 1 }
    search = round.replay()
    var sum = 0
    for stop in search.trials.flat_map(trial => trial.order.route) {
      sum = (sum * 31 + stop + 1) % 1_000_003
    }

    expect (search.trials.size, search.newest(), sum) == (trials, version, checksum)
    expect steps.reopened(search, round.step) == trials + 1
    if not search.is_finished() { can_go_on += 1 }
  }

  expect can_go_on > 0
}

test "a round that an earlier release kept is taken over, and doesn't come back once changed"
    with test_tabs {
  tab = open_blank_tab()
  tab.store(:local, "round", json.encode(with_her_own_version()))
  tab.visit("/")
  expect tab.is_visible("Print version 4")
  tab.click("Remove Grill")
  tab.reload()
  expect unplaced(tab) == ["Bakery", "Cafe"]
}

test "she's told when an earlier release's round can't be read, until she has saved another"
    with test_tabs {
  tab = open_blank_tab()
  tab.store(:local, "round", "[]")
  tab.visit("/")
  expect tab.is_visible(unreadable)
  step(tab, 1)
  expect not tab.is_visible(unreadable) and tab.stored(:local, "round") == "[]"
}

test "a damaged round gives her the sample, and not an earlier release's round" with test_tabs {
  tab = open_blank_tab()
  tab.store(:local, "round", json.encode(Saved { day: noon_day() }))
  tab.visit("/")
  expect unplaced(tab) == ["Bakery", "Grill", "Cafe"] and not tab.is_visible(unreadable)
  tab.store(:unsent, "round", json.encode(Saved { day: rectangle() })[..100], is_heard: false)
  for _ in 0..2 {
    tab.reload()
    expect tab.is_visible(unreadable) and unplaced(tab).size == 12
  }
}

type Kept = nothing | whole | damaged

fn text_of(kept: Kept, day: Day) -> Text? {
  text = json.encode(Saved { day })
  match kept {
    :nothing => none
    :whole => text
    :damaged => text[..100]
  }
}

fn shows(tab: BrowserTab, day: Day) -> Bool {
  unplaced(tab) == day.restaurants.map(restaurant => restaurant.name)
}

test "she gets her latest round, or else the sample, and is told of the sample only while it shows"
    with test_tabs {
  set_time_limit(120s)
  (early, late) = (Kept.all[each(0..3)], Kept.all[each(0..3)])
  tab = open_blank_tab()
  tab.store(:local, "round", text_of(early, long_day()))
  tab.visit("/")
  tab.store(:unsent, "round", text_of(late, noon_day()))
  (latest, its_day) = if late == :nothing { (early, long_day()) } else { (late, noon_day()) }
  for reloads in [false, true] {
    if reloads { tab.reload() }
    expect shows(tab, if latest == :whole { its_day } else { sample_day })
    expect tab.is_visible(unreadable) == (latest == :damaged)
  }

  // The day stops being the sample, or an old tab damages its own round, and nothing is saved.
  tab.set_storage_full(true)
  if each(false, true) { tab.click("New round") } else { tab.store(:local, "round", "[]") }

  expect shows(tab, sample_day) or not tab.is_visible(unreadable)
}

// The morning day as the last release without trades saved it. `rest` has its trials and its step.
fn earlier_morning(rest: Str = `"trials":5,"own":[],"step":6`) -> Text {
  concat([
    `{"day":{"office":{"east":2,"north":2},"leaves_at":480,"back_by":1020,"minutes_per_block":2,`,
    `"restaurants":[{"name":"Bakery","spot":{"east":5,"north":2},"visit_minutes":60,`,
    `"hours":[{"from":480,"until":600}]},{"name":"Grill","spot":{"east":5,"north":6},`,
    `"visit_minutes":60,"hours":[{"from":480,"until":960}]},{"name":"Cafe",`,
    `"spot":{"east":2,"north":10},"visit_minutes":60,"hours":[{"from":480,"until":510}]}]},`,
    rest,
    `}`,
  ]).utf8_lossy()
}

fn shows_earlier_result(tab: BrowserTab) -> Bool {
  headline(tab) == "Saved result Version 2 makes 2 stops in 24 min of driving"
    and route(tab) == ["Grill", "Bakery"]
    and tab.is_enabled("Print version 2")
}

const morning_trade = "Kept Trade: Move Grill to bring in Cafe"

test "however an earlier release's result comes in, it opens on its version" with test_tabs {
  tab = open_by(Door.all[each(0..Door.all.size)], earlier_morning())
  wait(1m)
  expect shows_earlier_result(tab) and notices(tab).is_empty() and tab.count(css(".due-tag")) == 0
  tab.click("Your day")
  expect not tab.is_checked(leave_later)
  tab.click("Cancel")
  expect detail(tab)
    == "Cafe doesn't fit anywhere on it. A trade can now make room for more. Play on to see it."
  expect tab.texts(css(".tally > *")) == ["5 trials", "2 kept", "3 rejected"]
  tab.reload()
  expect shows_earlier_result(tab)
  tab.click("Next trial")
  expect headline(tab) == morning_trade and route(tab) == ["Cafe", "Bakery", "Grill"]
}

test "an earlier release's result is ready to print, and Play becomes Replay only at the new one"
    with test_tabs {
  tab = open_kept(earlier_morning())
  expect shows_earlier_result(tab) and tab.texts(css(".play")) == ["Play"]
  expect tab.texts(css(".primary")) == ["Print version 2", "Play"]
  tab.click("Skip to result")
  expect headline(tab) == "Result Version 3 makes 3 stops in 52 min of driving"
  expect tab.texts(css(".tally b")) == ["10 trials"] and tab.texts(css(".play")) == ["Replay"]
  expect tab.texts(css(".primary")) == ["Print version 3"]
}

test "no way forward from an earlier release's result misses the trade" with test_tabs {
  tab = open_kept(earlier_morning())
  for button in [["Play"], ["Next kept move"], ["Previous trial", "Next trial"]][each(0..3)] {
    tab.click(button)
  }

  expect headline(tab) == morning_trade and tab.count(css(".story b")) == 0
}

test "an earlier release's result outlasts a new name or the box, and another edit gets a result at once"
    with test_tabs {
  tab = open_kept(earlier_morning())
  fill_in(tab, "Edit Cafe", "Name", "Diner")
  expect shows_earlier_result(tab)
  toggle_leave_later(tab)
  expect shows_earlier_result(tab)
  fill_in(tab, "Edit Diner", "Visit (minutes)", "59")
  expect headline(tab) == "Result Version 3 makes 3 stops in 52 min of driving"
  tab.click("Undo")
  expect shows_earlier_result(tab)
}

test "a trial that she made from an earlier release's result is made again" with test_tabs {
  tab = open_kept(
    earlier_morning(`"trials":6,"own":[{"earlier":5,"from":6,"move":{"reverse":[0,1]}}],"step":7`)
  )
  expect shows_earlier_result(tab) and notices(tab).is_empty()
  tab.click("Previous trial")
  expect headline(tab) == "Rejected Your trial: Reverse the stretch from Grill to Bakery"
  tab.click("Next trial")
  expect headline(tab) == morning_trade
}
