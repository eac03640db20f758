// A table of the day's drives, for code that looks at a great many routes.
import ./day { Day, DriveLength, Spot }
import ./timetable { driving_along, first_drives, spot_of }

// The minutes between every two places. The office comes after the restaurants.
pub type Drives { minutes: List<List<DriveLength>>, pub readonly day: ProofOnly<Day> }
  claim @minutes.size == @day.restaurants.size + 1
  claim every from, row in @minutes {
    row.size == @minutes.size and every to, minutes in row {
      minutes == @day.drive_minutes(spot_at(@day, from), spot_at(@day, to))
    }
  }

pub spec fn spot_at(day: Day, place: Int) -> Spot {
  if 0 <= place < day.restaurants.size { day.restaurants[place].spot } else { day.office }
}

pub fn Drives.new(day: Day) -> Drives {
  claim identical(result.day, day)

  spots = day.spots()
  minutes = spots.map(from => spots.map(to => day.drive_minutes(from, to)))
  Drives { minutes, day: proof_only(day) }
}

pub fn Drives.between(self, from: Size, to: Size) -> DriveLength {
  proved require from <= @day.restaurants.size and to <= @day.restaurants.size
  claim result == @day.drive_minutes(spot_at(@day, from), spot_at(@day, to))

  @minutes[from][to]
}

pub fn Drives.along(self, route: [Size]) -> Int {
  proved require every restaurant in route { restaurant < @day.restaurants.size }
  claim result == driving_along(@day, route)

  office = @minutes.size - 1
  var total = 0, from = office
  for done, to in route {
    invariant 0 <= from <= office and spot_at(@day, from) == spot_of(@day, route, done - 1)
    invariant total == first_drives(@day, route, done)

    total += @minutes[from][to]
    from = to
  }

  total + @minutes[from][office]
}
