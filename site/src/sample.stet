// The day that the page opens with. Its hours force a tangle that takes several moves to undo.
import ./clock
import ./day { Day, East, North, Period, Restaurant, Spot, VisitLength }

pub const sample_day = Day {
  office: Spot { east: 9, north: 7 },
  restaurants: [
    kitchen("Early Bird Bakery", 20, 2, 25, "08:00-10:00"),
    kitchen("Noodle Bar", 7, 3, 30, "09:00-11:30 14:30-16:30"),
    kitchen("Rosa's Tacos", 6, 14, 25, "08:30-11:00 14:00-16:00"),
    kitchen("Harbor Fish Fry", 11, 16, 35, "09:00-11:30"),
    kitchen("Hotel Meridian", 12, 12, 40, "10:30-15:00"),
    kitchen("Smokehouse", 17, 7, 30, "11:00-16:00"),
    kitchen("Golden Wok", 3, 8, 25, "08:00-11:00 15:00-16:30"),
    kitchen("School Canteen", 19, 10, 20, "13:30-15:00"),
    kitchen("Luigi's", 14, 2, 30, "12:00-16:30"),
    kitchen("Night Owl Diner", 21, 13, 25, "08:00-16:30"),
    kitchen("Curry Leaf", 2, 17, 25, "10:00-12:30"),
    kitchen("Dawn Donuts", 5, 11, 30, "05:30-08:15"),
  ],
}

fn kitchen(
  name: Str,
  east: East,
  north: North,
  visit_minutes: VisitLength,
  hours: Str,
) -> Restaurant {
  periods = hours.words().list().map(word => read_period(word) else panic("That isn't a period."))
  Restaurant { name, spot: Spot { east, north }, visit_minutes, hours: periods }
}

fn read_period(text: Str) -> Period? {
  (from, until) = text.cut('-')
  Period { from: try clock.parse(from), until: try clock.parse(try until) }
}
