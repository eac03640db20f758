// Says in words what a step tried, and why it was kept or turned down.
import ./clock
import ./day { Day }
import ./frame { Frame }
import ./order { Trade }
import ./search { Search, Trial }
import ./steps { Stage, stage_at }

pub type Tone = plain | kept | rejected
pub data Story { tone: Tone = :plain, badge: Text, title: Text, detail: Text }

pub fn Story.new(search: Search, frame: Frame) -> Story {
  stage = stage_at(search, frame.step)
  if stage.is_past_trials { return ending(search, stage) }
  trial = frame.trial else return opening(search.day)
  move = describe_move(search, trial)
  Story {
    tone: if frame.is_rejected() { :rejected } else { :kept },
    badge: if frame.is_rejected() { "Rejected" } else { "Kept" },
    title: if trial.own_from is none { move } else { "Your trial: {move}" },
    detail: explain_verdict(search, frame, trial),
  }
}

fn opening(day: Day) -> Story {
  if day.restaurants.is_empty() {
    return Story {
      badge: "Start",
      title: "No restaurants yet",
      detail: "Click anywhere on the grid to place the first one.",
    }
  }

  Story {
    badge: "Start",
    title: "{day.restaurants.size.with_noun("grease trap", "grease traps")} to inspect, and no route yet",
    detail: "Press Play. Stops go in where they add least driving, and then the route is untangled. A shorter order only counts if every kitchen can still receive you.",
  }
}

fn ending(search: Search, stage: Stage) -> Story {
  version = search.versions[search.newest()]
  missed = name_due(search.day, version.order.unplaced)
  if version.order.route.is_empty() {
    return Story {
      badge: "Result",
      title: "No visit fits in your day",
      detail: "Check each kitchen's hours, and your own under Your day.{missed}",
    }
  }

  stops = version.order.route.size.with_noun("stop", "stops")
  left_out = match version.order.unplaced[..] {
    [] => "Every restaurant is on the route."
    [only] => "{search.day.restaurants[only].name} doesn't fit anywhere on it."
    else => "{version.order.unplaced.size} restaurants don't fit anywhere on it."
  }

  // This can happen once she has branched off from an earlier version.
  better = if search.best() == search.newest() { "" } else { " Version {search.best()} is better." }
  title = "Version {search.newest()} makes {stops} in {version.driving} min of driving"
  if stage == :saved_result {
    return Story {
      badge: "Saved result",
      title,
      detail: "{left_out}{better} A trade can now make room for more. Play on to see it.",
    }
  }

  Story {
    badge: "Result",
    title,
    detail: "No single reversal or moved visit shortens it within the hours, and no trade makes room for more. {left_out}{missed}{better}",
  }
}

// A sentence to add to another, or nothing if none of them is due.
fn name_due(day: Day, left_out: [Size]) -> Text {
  due = left_out.filter(restaurant => day.is_due(restaurant))
  if due.is_empty() { return "" }
  " {list_names(day, due)} {if due.size == 1 { "is" } else { "are" }} due and left out."
}

// There has to be at least one.
fn list_names(day: Day, restaurants: [Size]) -> Text {
  names = restaurants.map(restaurant => day.restaurants[restaurant].name)
  if names.size == 1 { return names[0] }
  "{names[..names.size - 1].join(", ")} and {names[names.size - 1]}"
}

pub fn describe_move(search: Search, trial: Trial) -> Text {
  day = search.day

  // A stop's position on the route is one less than its position here.
  office: List<Text> = ["the office"]
  places = office + trial.order.route.map(stop => day.restaurants[stop].name) + office
  match trial.move {
    :insert(_, _) if trial.order.route.size == 1 => "Drive to {places[1]} and back"
    :insert(_, at) => "Insert {places[at + 1]} between {places[at]} and {places[at + 2]}"
    :reverse(first, last) => "Reverse the stretch from {places[last + 1]} to {places[first + 1]}"
    :relocate(_, to) => "Move {places[to + 1]} to between {places[to]} and {places[to + 2]}"
    :leave_out(_) => "Leave out {day.restaurants[trial.order.unplaced[0]].name}"
    :trade(trade) => describe_trade(day, search.versions[trial.against].order.route, trade)
  }
}

fn describe_trade(day: Day, before: [Size], trade: Trade) -> Text {
  off = before[trade.off]
  var put_on: List<Size> = [trade.first.restaurant]
  if trade.second is some(second) { put_on.push(second.restaurant) }
  newcomers = list_names(day, put_on.filter(restaurant => restaurant != off))
  makes_room = if put_on.has(off) { "Move" } else { "Leave out" }
  "Trade: {makes_room} {day.restaurants[off].name} to bring in {newcomers}"
}

fn explain_verdict(search: Search, frame: Frame, trial: Trial) -> Text {
  change = trial.driving - search.versions[trial.against].driving
  (would, does) = if change < 0 {
    ("This would save {-change} min of driving", "This saves {-change} min of driving")
  } else if change > 0 {
    ("This would add {change} min of driving", "This adds {change} min of driving")
  } else {
    ("This would take just as much driving", "This adds no driving")
  }

  gains_due = search.day.count_due(trial.order.route) > search.day.count_due(frame.before)
  why = if gains_due { " It makes more due stops than version {trial.against}." } else { "" }
  match trial.verdict {
    :kept => "{does}, and every visit starts within its hours.{why} It's version {frame.version}."
    :misses_hours => "{would}, but {lateness(search.day, frame)}"
    :back_late => "{would}, but {overrun(search.day, frame)}"
    :fewer_due => "{would}, but it makes fewer due stops than version {trial.against}."
    :fewer_stops => "{would}, but it makes fewer stops than version {trial.against}."
    :no_shorter => "{would}. It keeps the hours, but only a strictly shorter order replaces version {trial.against}."
  }
}

fn lateness(day: Day, frame: Frame) -> Text {
  late = frame.timetable.visits.filter(visit => visit.is_late)
  (kitchen, arrives) = (day.restaurants[late[0].restaurant], late[0].arrives)
  first =
    "you'd reach {kitchen.name} at {clock.time(arrives)}, {arrives - kitchen.last_start()} min "
      + "after its last permitted start at {clock.time(kitchen.last_start())}."
  if late.size == 1 { return first }
  "{first} You'd be late for {(late.size - 1).with_noun("other visit", "other visits")} too."
}

fn overrun(day: Day, frame: Frame) -> Text {
  back_at = frame.timetable.back_at
  "you'd be back at {clock.time(back_at)}, {back_at - day.back_by} min after your day ends."
}
