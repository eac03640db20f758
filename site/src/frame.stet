// What the page shows at one step of a search.
import ./order { Order }
import ./search { Search, Trial }
import ./timetable { Timetable }

// `version` is the accepted version at this step. A failed trial shows its own `order`, but leaves
// the version as it was. `before` is the route that the trial had to beat.
pub data Frame {
  step: Size,
  version: Size,
  trial: Trial?,
  order: Order,
  timetable: Timetable,
  before: List<Size>,
}

pub fn Frame.new(search: Search, step: Size) -> Frame {
  version = search.version_at(step)
  trial = search.trial_at(step) else return Frame { ..of_version(search, version), step }
  Frame {
    step,
    version,
    trial,
    order: trial.order,
    timetable: Timetable(search.day, trial.order.route),
    before: search.versions[trial.against].order.route,
  }
}

pub fn of_version(search: Search, version: Size) -> Frame {
  (order, step) = (search.versions[version].order, search.versions[version].step)
  timetable = Timetable(search.day, order.route)
  Frame { step, version, trial: none, order, timetable, before: order.route }
}

pub fn Frame.is_rejected(self) -> Bool { @trial is some(trial) and trial.verdict != :kept }
