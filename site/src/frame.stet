// What the page shows at one step of a search.
import ./departure { times_for }
import ./order { Order }
import ./search { Search, Trial }
import ./timetable { Timetable, starts_in_hours }

// `version` is the accepted version at this step. A failed trial shows its own `order`, but leaves
// the version as it was. `before` is the route that the trial had to beat.
pub data Frame {
  step: Size,
  version: Size,
  trial: Trial?,
  order: Order,
  timetable: Timetable,
  before: List<Size>,
}

pub fn Frame.new(search: Search, step: Size) -> Frame {
  claim never panics
  claim result.step == step and result.version == search.version_at(step)
  claim if 1 <= step <= search.trials.size {
    result.trial == search.trials[step - 1] and result.order == search.trials[step - 1].order
  } else {
    result.trial is none and result.order == search.versions[result.version].order
  }

  // A rejected trial is timed from her earliest time, and a version just as it's printed.
  claim result.timetable
    == if result.is_rejected() {
      Timetable(search.day, result.order.route)
    } else {
      of_version(search, result.version).timetable
    }

  // Her own moves are made on the order that she's looking at.
  claim result.order == search.order_at(step)

  version = search.version_at(step)
  trial = search.trial_at(step) else return Frame { ..of_version(search, version), step }
  timetable = if trial.verdict == :kept {
    times_for(search.day, trial.order.route)
  } else {
    Timetable(search.day, trial.order.route)
  }

  Frame {
    step,
    version,
    trial,
    order: trial.order,
    timetable,
    before: search.versions[trial.against].order.route,
  }
}

pub fn of_version(search: Search, version: Size) -> Frame {
  require version < search.versions.size
  claim never panics
  claim result.order == search.versions[version].order
  claim result.timetable == times_for(search.day, result.order.route)

  // This is what gets printed, so it must never send her to a kitchen that can't receive her.
  claim every visit in result.timetable.visits {
    starts_in_hours(search.day, visit) and not visit.is_late
  }

  claim result.timetable.back_at <= search.day.back_by

  (order, step) = (search.versions[version].order, search.versions[version].step)
  timetable = times_for(search.day, order.route)
  Frame { step, version, trial: none, order, timetable, before: order.route }
}

pub fn Frame.is_rejected(self) -> Bool { @trial is some(trial) and trial.verdict != :kept }
