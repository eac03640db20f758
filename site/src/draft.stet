// A restaurant as it's being typed, and the checks that it has to pass to join the day.
import unicode
import ./clock
import ./day {
  Day, East, North, Period, Restaurant, Spot, VisitLength, can_be_told_apart, max_restaurants,
}
import ./refusal { refuse, refuse_stale }

pub data PeriodDraft { from: Text = "", until: Text = "" }

// `replaces` is the restaurant that's being changed, as she saw it. A position or a name wouldn't
// do, since another tab can change the day while the form is open.
pub data Draft {
  replaces: Restaurant? = none,
  name: Text = "",
  east: East? = none,
  north: North? = none,
  visit_minutes: VisitLength? = 30,
  hours: List<PeriodDraft> = [PeriodDraft { from: "09:00", until: "16:00" }],
  is_due: Bool = false,
}

pub fn Draft.from_restaurant(restaurant: Restaurant) -> Draft {
  Draft {
    replaces: restaurant,
    name: restaurant.name,
    east: restaurant.spot.east,
    north: restaurant.spot.north,
    visit_minutes: restaurant.visit_minutes,
    hours: restaurant.hours.map(period => PeriodDraft {
      from: clock.time(period.from),
      until: clock.time(period.until),
    }),
    is_due: restaurant.is_due,
  }
}

// The day with this restaurant added to it, or changed in it.
pub fn Draft.applied_to(self, take day: Day) -> Day {
  spec before = old day
  claim if succeeds and can_be_told_apart(before) { can_be_told_apart(result) }

  // Saving loses or alters nothing but the restaurant that the form showed her.
  claim if succeeds {
    result == Day { ..before, restaurants: result.restaurants }
      and every position, other in before.restaurants {
        other == @replaces or result.restaurants.get(position) == other
      }
  }

  // Rule 2 is about the hours that are saved, so those have to be the ones that she typed.
  claim if succeeds {
    result.restaurants.size == before.restaurants.size + if @replaces is none { 1 } else { 0 }
      and any saved in result.restaurants { is_as_typed(self, saved) }
  }

  if @replaces is some(seen) and not day.restaurants.has(seen) { refuse_stale(seen.name) }
  others = day.restaurants.filter(other => other != @replaces)
  if others.size >= max_restaurants {
    refuse("A round can have {max_restaurants} restaurants at most.")
  }

  restaurant = Restaurant {
    name: @checked_name(others),
    spot: @checked_spot(day.office, others),
    visit_minutes: @visit_minutes else refuse("Say how long the visit takes."),
    hours: @checked_hours(),
    is_due: @is_due,
  }

  match day.restaurants.find_where(other => other == @replaces) {
    some(position) => day.restaurants[position] = restaurant
    none => day.restaurants.push(restaurant)
  }

  day
}

spec fn is_as_typed(draft: Draft, restaurant: Restaurant) -> Bool {
  restaurant.name == unicode.trim(draft.name)
    and draft.east == restaurant.spot.east
    and draft.north == restaurant.spot.north
    and draft.visit_minutes == restaurant.visit_minutes
    and are_same_hours(draft.hours, restaurant.hours)
    and draft.is_due == restaurant.is_due
}

spec fn are_same_hours(typed: [PeriodDraft], hours: [Period]) -> Bool {
  (every entry in typed {
    any period in hours { reads_as(entry, period) }
  })
    and every period in hours {
      any entry in typed { reads_as(entry, period) }
    }
}

spec fn reads_as(entry: PeriodDraft, period: Period) -> Bool {
  clock.parse(entry.from) == period.from and clock.parse(entry.until) == period.until
}

fn Draft.checked_name(self, others: [Restaurant]) -> Text {
  name = unicode.trim(@name)
  if name.is_empty() { refuse("Give the restaurant a name.") }
  if others.any(other => unicode.name_key(other.name) == unicode.name_key(name)) {
    refuse("{name} is already on this round. Add its street to tell the two apart.")
  }

  name
}

// Two markers on one corner would hide each other.
fn Draft.checked_spot(self, office: Spot, others: [Restaurant]) -> Spot {
  (some(east), some(north)) = (@east, @north) else refuse("Say where it is on the grid.")
  spot = Spot { east, north }
  if spot == office { refuse("The office is on that corner. Use the next one.") }
  if others.first_where(other => other.spot == spot) is some(neighbor) {
    refuse("{neighbor.name} is on that corner. Use the next one.")
  }

  spot
}

fn Draft.checked_hours(self) -> List<Period> {
  claim if succeeds { are_same_hours(@hours, result) }

  if @hours.is_empty() { refuse("Say when the kitchen can receive you.") }
  var hours = List<Period>()
  for period in @hours {
    from = clock.parse(period.from) else refuse("Fill in both ends of each period.")
    until = clock.parse(period.until) else refuse("Fill in both ends of each period.")
    if until < from {
      refuse(
        "A period can't end before it starts. "
          + "If it runs past midnight, end it at 23:59, and add another from 00:00."
      )
    }

    hours.push(Period { from, until })
  }

  hours.sorted_by(period => period.from)
}
