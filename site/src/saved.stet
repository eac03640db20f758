// A round as it's kept between visits. No route is stored. The search always makes the same trials,
// so it's run again, and each version has to pass the same checks as it did the first time.
import json { Json }
import ./day { Day }
import ./order { Move }
import ./search { Search }

// She made this trial from the step `from`, and `earlier` trials came before it.
pub data OwnTrial is Json { earlier: Size, from: Size, move: Move }

pub data Saved is Json { day: Day, trials: Size = 0, own: List<OwnTrial> = [], step: Size = 0 }

pub fn Saved.new(search: Search, step: Size) -> Saved {
  var own = List<OwnTrial>()
  for earlier, trial in search.trials {
    own.push(OwnTrial { earlier, from: trial.own_from else continue, move: trial.move })
  }

  Saved { day: search.day, trials: search.trials.size, own, step }
}

// A round that was edited by hand may list a trial of hers past its count, or two in one place.
pub fn Saved.listed_trials(self) -> Int {
  places = Set.of(@own.map(trial => trial.earlier).filter(earlier => earlier < @trials))
  @trials + @own.size - places.size
}

// It stops early if what was saved doesn't make sense, as when someone has edited it.
pub fn Saved.replay(self) -> Search {
  claim identical(result.day, @day)
  claim never panics
  claim terminates

  own = Map.of(@own, trial => (trial.earlier, trial))
  var search = Search(@day)
  while search.trials.size < @trials {
    if own.get(search.trials.size) is some(trial) {
      if not search.try_own(trial.from, trial.move) { break }
    } else {
      if search.is_finished() { break }
      search.try_next()
    }
  }

  search
}
