// Decides whether a trial is kept. The search's trials and the inspector's own both come here.
import ./day { Day }
import ./rank { Rank }
import ./timetable { Timetable, driving_along, is_route_of, keeps_all_hours, starts_in_hours }

pub type Verdict = kept | misses_hours | back_late | fewer_due | fewer_stops | no_shorter

pub fn judge(day: Day, current: [Size], proposed: [Size]) -> Verdict {
  proved require is_route_of(day, current) and is_route_of(day, proposed)
  claim never panics
  claim (result == :kept) == (is_workable(day, proposed) and improves(day, current, proposed))

  // An improvement is never turned down if there's any way for her to keep the hours on it.
  claim every starts: List<Int> {
    if keeps_all_hours(day, proposed, starts) and improves(day, current, proposed) {
      result == :kept
    }
  }

  // The same stops in another order are only kept for strictly less driving.
  claim if result == :kept and is_permutation(current, proposed) {
    driving_along(day, proposed) < driving_along(day, current)
  }

  // The reason that she's given is true.
  spec times = Timetable(day, proposed)
  claim (result == :misses_hours) == any visit in times.visits { visit.is_late }
  claim if result == :back_late { times.back_at > day.back_by }
  spec more_due = due_along(day, proposed) - due_along(day, current)
  claim (result == :fewer_due) == (is_workable(day, proposed) and more_due < 0)
  claim if result == :fewer_stops {
    is_workable(day, proposed) and more_due == 0 and proposed.size < current.size
  }

  claim if result == :no_shorter {
    is_workable(day, proposed) and more_due == 0 and proposed.size == current.size
  }

  timetable = Timetable(day, proposed)
  if broken_hours(day, timetable) is some(rejection) { return rejection }
  rank = Rank(day, proposed, timetable.driving())
  to_beat = Rank(day, current, Timetable(day, current).driving())
  if rank.beats(to_beat) { return :kept }
  if rank.due < to_beat.due { return :fewer_due }
  if rank.stops < to_beat.stops { :fewer_stops } else { :no_shorter }
}

// Whether a route keeps the kitchens' hours and her own, however it ranks.
pub fn keeps_the_hours(day: Day, route: [Size]) -> Bool {
  proved require is_route_of(day, route)
  claim never panics
  claim result == is_workable(day, route)

  broken_hours(day, Timetable(day, route)) is none
}

fn broken_hours(day: Day, timetable: Timetable) -> Verdict? {
  if timetable.visits.any(visit => visit.is_late) { return :misses_hours }
  if timetable.back_at > day.back_by { :back_late } else { none }
}

// Every visit starts in its kitchen's hours, and she's back at the office in time.
pub spec fn is_workable(day: Day, route: [Size]) -> Bool {
  if not is_route_of(day, route) { return false }
  timetable = Timetable(day, route)
  timetable.back_at <= day.back_by
    and every visit in timetable.visits { starts_in_hours(day, visit) }
}

// More due stops win. Next come more stops, and then strictly fewer minutes of driving.
pub spec fn improves(day: Day, before: [Size], after: [Size]) -> Bool {
  if gains(day, before, after) { return true }
  not gains(day, after, before) and driving_along(day, after) < driving_along(day, before)
}

// It gains a due stop, or keeps as many due stops and gains a stop.
pub spec fn gains(day: Day, before: [Size], after: [Size]) -> Bool {
  due_along(day, after) > due_along(day, before)
    or (due_along(day, after) == due_along(day, before) and after.size > before.size)
}

pub spec fn due_along(day: Day, route: [Size]) -> Int { route.count(stop => day.is_due(stop)) }
