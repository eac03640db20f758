// Her own hours, her speed and her office as they're being typed, and the checks that they have to
// pass.
import ./clock
import ./day { Day, East, North, Pace, Spot, can_be_told_apart }
import ./refusal { refuse, refuse_stale }

// `replaces` is what the form showed her at first, which is the day without its restaurants.
pub data DayDraft {
  replaces: Day,
  leaves_at: Text,
  back_by: Text,
  leaves_later: Bool,
  minutes_per_block: Pace?,
  east: East?,
  north: North?,
}

pub fn DayDraft.from_day(day: Day) -> DayDraft {
  DayDraft {
    replaces: Day { ..day, restaurants: [] },
    leaves_at: clock.time(day.leaves_at),
    back_by: clock.time(day.back_by),
    leaves_later: day.leaves_later,
    minutes_per_block: day.minutes_per_block,
    east: day.office.east,
    north: day.office.north,
  }
}

// The day with what she has typed.
pub fn DayDraft.applied_to(self, day: Day) -> Day {
  claim if succeeds and can_be_told_apart(day) { can_be_told_apart(result) }
  claim if succeeds {
    result.restaurants == day.restaurants and is_as_typed(self, result)
  }

  if @replaces != (Day { ..day, restaurants: [] }) { refuse_stale("Your day") }
  leaves_at = clock.parse(@leaves_at) else refuse("Say when you leave.")
  back_by = clock.parse(@back_by) else refuse("Say when you have to be back.")
  if back_by <= leaves_at { refuse("Your day has to end after it starts.") }
  minutes_per_block = @minutes_per_block else refuse("Say how long it takes to drive a block.")
  (some(east), some(north)) = (@east, @north) else refuse("Say where the office is.")
  office = Spot { east, north }
  if day.place_at(office) is some(:restaurant(_)) {
    refuse("A restaurant is on that corner. Use the next one.")
  }

  Day { ..day, office, leaves_at, back_by, minutes_per_block, leaves_later: @leaves_later }
}

spec fn is_as_typed(draft: DayDraft, day: Day) -> Bool {
  clock.parse(draft.leaves_at) == day.leaves_at
    and clock.parse(draft.back_by) == day.back_by
    and draft.leaves_later == day.leaves_later
    and draft.minutes_per_block == day.minutes_per_block
    and draft.east == day.office.east
    and draft.north == day.office.north
}
