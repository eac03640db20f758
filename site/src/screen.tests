// Reads a whole search back from the screen, and works each step out again from the names shown.
import test_tabs { BrowserTab, css }
import ./app
import ./clock
import ./day { Day }
import ./model { likely_day, model_departure, model_drive }
import ./page_helpers { detail, figures, headline, open_day, route, step, unplaced }

with test_tabs

// What should be on the screen for a route, even one that's late. `late` has the stops' numbers,
// and `excuse` says why the first of them can't be made.
data Expected {
  lanes: List<Text>,
  late: List<Text>,
  excuse: Text,
  driving: Int,
  waiting: Int,
  back_at: Int,
}

fn work_out(day: Day, names: [Text]) -> Expected {
  var lanes = List<Text>(), late = List<Text>(), excuse = ""
  var now: Int = day.leaves_at, driving = 0, waiting = 0, spot = day.office
  for i, name in names {
    kitchen = day.restaurants.first_where(other => other.name == name) else panic("It's unknown.")
    driving += model_drive(day, spot, kitchen.spot)
    now += model_drive(day, spot, kitchen.spot)
    var lane = "{i + 1} {name} {clock.time(now)}"
    permitted = List
      .filled_by(24 * 60, minute => minute)
      .filter(minute => kitchen.hours.any(period => period.from <= minute <= period.until))
    start = permitted.first_where(minute => minute >= now) else now
    if not permitted.has(start) {
      over = now - (permitted.last() else panic("It has some hours."))
      lane.add(" {over} min late")
      if late.is_empty() {
        excuse = "you'd reach {name} at {clock.time(now)}, {over} min after"
      }

      late.push("{i + 1}")
    }

    if start > now { lane.add(" waits {start - now} min") }
    lanes.push(lane)
    waiting += start - now
    now = start + kitchen.visit_minutes
    spot = kitchen.spot
  }

  home = model_drive(day, spot, day.office)
  Expected { lanes, late, excuse, driving: driving + home, waiting, back_at: now + home }
}

fn departure(day: Day, names: [Text]) -> Int {
  model_departure(day, names.filter_map(name => day.restaurants.find_where(it => it.name == name)))
}

// The page lets no two places share a corner.
fn enterable(day: Day) -> Day {
  var kept = Day { ..day, restaurants: [] }
  for restaurant in day.restaurants {
    if kept.place_at(restaurant.spot) is none { kept.restaurants.push(restaurant) }
  }

  kept
}

// On each of these days a reversal and a moved visit are kept, and some trial gets her back late.
test "every trial on the screen has the right times, figures and verdict" {
  set_time_limit(120s)
  day = Day { ..enterable(likely_day(each(13, 25), 7)), leaves_later: each(false, true) }
  tab = open_day(day)
  everyone = day.restaurants.map(restaurant => restaurant.name).sorted()
  var version = 0, stops = 0, to_beat = 0, has_left_later = false
  step(tab, 1)
  while not headline(tab).starts_with("Result") {
    names = route(tab)
    expect (names + unplaced(tab)).sorted() == everyone
    earliest = work_out(day, names)
    change = earliest.driving - to_beat
    is_kept = earliest.late.is_empty()
      and earliest.back_at <= day.back_by
      and (names.size > stops or (names.size == stops and change < 0))
    leaves_at = if is_kept and day.leaves_later { departure(day, names) } else { day.leaves_at }
    if leaves_at > day.leaves_at { has_left_later = true }
    expected = work_out(Day { ..day, leaves_at }, names)
    expect tab.texts(css(".on-route .lane")) == expected.lanes
    expect tab.texts(css(".on-route .late .stop")) == expected.late
    expect tab.texts(css(".map .marker.late")).sorted() == expected.late
    expect tab.is_visible(css(".return.late")) == (expected.back_at > day.back_by)
    expect tab.is_visible("Unplaced ({everyone.size - names.size})")
    expect figures(tab) == [
      "{expected.driving} min",
      "{expected.waiting} min",
      "{names.size} of {everyone.size}",
      clock.time(leaves_at),
      clock.time(expected.back_at),
    ]

    if change > 0 {
      expect detail(tab).contains("add {change} min") or detail(tab).contains("adds {change} min")
    }

    if change < 0 {
      expect detail(tab).contains("save {-change} min")
        or detail(tab).contains("saves {-change} min")
    }

    expect detail(tab).contains(expected.excuse)

    if is_kept {
      (version, stops, to_beat) = (version + 1, names.size, expected.driving)
    }

    expect headline(tab).starts_with(if is_kept { "Kept" } else { "Rejected" })
    expect tab.count(css(".map .leg.rejected")) == if is_kept { 0 } else { names.size + 1 }
    expect tab.texts(css(".versions [aria-pressed=true] b")) == ["{to_beat} min"]
    expect tab.is_visible("Print version {version}")
    step(tab, 1)
  }

  expect version > 0 and figures(tab)[0] == "{to_beat} min"
  expect has_left_later == day.leaves_later
}
