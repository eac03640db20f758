// What the page shows at one step of a search. Step 0 is the empty route, each trial is a step, and
// a search that has finished has one more for its result.
import ./order { Order }
import ./search { Search, Trial }
import ./timetable { Timetable }

// `version` is the accepted version at this step. A failed trial shows its own `order`, but leaves
// the version as it was. `before` is the route that the trial had to beat.
pub data Frame {
  step: Size,
  version: Size,
  trial: Trial?,
  order: Order,
  timetable: Timetable,
  before: List<Size>,
}

pub fn last_step(search: Search) -> Size {
  has_result = search.is_finished() and not search.trials.is_empty()
  if has_result { search.trials.size + 1 } else { search.trials.size }
}

pub fn Frame.new(search: Search, step: Size) -> Frame {
  if step == 0 { return of_version(search, step, 0) }
  trial = search.trials.get(step - 1) else return of_version(search, step, search.newest())
  Frame {
    step,
    version: search.versions.find_where(version => version.step == step) else trial.against,
    trial,
    order: trial.order,
    timetable: Timetable(search.day, trial.order.route),
    before: search.versions[trial.against].order.route,
  }
}

pub fn of_version(search: Search, step: Size, version: Size) -> Frame {
  order = search.versions[version].order
  timetable = Timetable(search.day, order.route)
  Frame { step, version, trial: none, order, timetable, before: order.route }
}

pub fn Frame.is_rejected(self) -> Bool { @trial is some(trial) and trial.verdict != :kept }
