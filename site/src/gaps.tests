import ./model { likely_day, model_driving }
import ./search { Search }

// A gap that had room too often would only slow the search, which no other test would notice.
test "a gap has room just when the longer route keeps all the hours" (seed: u32) {
  day = likely_day(seed, 7)
  drives = Drives(day)
  var search = Search(day)
  for _ in 0..12 { search.try_next() }
  for trial in search.trials {
    route = trial.order.route
    for at, gap in gaps_in(day, drives, route) {
      for stop in trial.order.unplaced {
        driving = model_driving(day, route[..at] + [stop] + route[at..])
        expect gap.has_room_for(day, drives, stop) == (driving is not none)
        expect driving is none or driving == trial.driving + gap.detour(drives, stop)
      }
    }
  }
}
