// Reads a round, from the browser's storage or from a file.
//
// A file is checked more strictly. It may have been edited by hand, and refusing it costs her
// nothing, since she keeps her round and is told what to mend. The stored round was written by the
// page, and refusing it loses her day, so it only has to have what the page relies on.
import json
import unicode
import ./day { Day, can_be_told_apart }
import ./draft { Draft }
import ./refusal { refuse }
import ./saved { Saved }

// The round in the browser's storage, or none if it's damaged.
pub fn from_storage(text: Str) -> Saved? {
  claim if result is some(round) { can_be_told_apart(round.day) }

  round = try json.try_decode<Saved>(text)
  if can_be_told_apart(round.day) { round } else { none }
}

pub fn from_file(text: Str) -> Saved {
  claim if succeeds { can_be_told_apart(result.day) }

  round = json.try_decode<Saved>(text) else refuse("It isn't a round from this page.")
  check_restaurants(round.day)
  round
}

// Fails unless each of a day's restaurants would get through the form.
fn check_restaurants(day: Day) {
  claim if succeeds { can_be_told_apart(day) }

  var checked = Day { ..day, restaurants: [] }
  for done, restaurant in day.restaurants {
    invariant can_be_told_apart(checked) and checked.office == day.office
    invariant checked.restaurants.size == done
    invariant every i, entered in checked.restaurants {
      entered.spot == day.restaurants[i].spot
        and entered.name == unicode.trim(day.restaurants[i].name)
    }

    checked = Draft { ..Draft.from_restaurant(restaurant), replaces: none }.applied_to(checked)
  }
}
