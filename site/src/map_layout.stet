// Where things go on the map, in the units of its SVG.
import unicode
import ./day { Day, Place, Spot, grid_height, grid_width }

pub const block = 24
pub const margin = 32
pub const width = grid_width * block + 2 * margin
pub const height = grid_height * block + 2 * margin

// A marker is at its largest while its stop is late, and has a halo of this radius.
pub const marker_reach = 19

// These count letters.
const longest_label = 20
const shortest_label = 4

// A label has its outline to either side of its text, and half a line above and below its middle.
const outline = 3
const half_line = 10

pub fn x_of(east: Int) -> Int { margin + east * block }
pub fn y_of(north: Int) -> Int { height - margin - north * block }

pub data Point { x: F64, y: F64 }

pub fn Point.nearest_corner(self) -> Spot {
  east = ((@x - F64(x_of(0))) / F64(block)).round()
  north = ((F64(y_of(0)) - @y) / F64(block)).round()
  Spot { east: east.to_int_clamped(0, grid_width), north: north.to_int_clamped(0, grid_height) }
}

pub fn Point.nearest_place(self, day: Day, reach: F64) -> Place? {
  nearest = try day.spots().min_by(spot => @distance_to(spot))
  if @distance_to(nearest) <= reach { day.place_at(nearest) } else { none }
}

fn Point.distance_to(self, spot: Spot) -> F64 {
  (@x - F64(x_of(spot.east))).hypot(@y - F64(y_of(spot.north)))
}

pub data Leg { from: Spot, to: Spot }

// The drives of a route, from the office and back.
pub fn legs(day: Day, route: [Size]) -> List<Leg> {
  if route.is_empty() { return [] }
  spots = [day.office] + route.map(stop => day.restaurants[stop].spot) + [day.office]
  List.filled_by(route.size + 1, i => Leg { from: spots[i], to: spots[i + 1] })
}

// Whether one of the others is this drive, in either direction.
pub fn Leg.is_among(self, others: [Leg]) -> Bool {
  others.has(self) or others.has(Leg { from: @to, to: @from })
}

// `x` and `y` are the middle of the text, which is drawn to just this width in any font.
pub data Label { place: Place, text: Text, x: Int, y: Int, half_width: Int }

// Puts each name on a free side of its marker. Those that fit whole go first, and the rest are
// shortened until they fit, or left off. That doesn't depend on the route, so the names stay still
// while the search plays.
pub fn labels(day: Day) -> List<Label> {
  claim every label in result {
    every spot in day.spots() { share_no_point(label.area(), marker_area(spot)) }
  }

  claim every later, label in result {
    every earlier in 0..later { share_no_point(label.area(), result[earlier].area()) }
  }

  var names: List<(Place, Text, Spot)> = [(:office, "Office", day.office)]
  for i, restaurant in day.restaurants {
    names.push((:restaurant(i), restaurant.name, restaurant.spot))
  }

  var placed = List<Label>()
  for letters in reverse shortest_label..=longest_label {
    for (place, name, spot) in names {
      if placed.any(label => label.place == place) { continue }
      choices = sides(place, unicode.truncate(name, letters), spot)
      placed.push(choices.first_where(choice => choice.has_room(day, placed)) else continue)
    }
  }

  placed
}

// Below, above, right and left, each moved in from the map's side if it would be cut off there.
fn sides(place: Place, text: Str, spot: Spot) -> List<Label> {
  half_width = natural_width(text) / 2
  (across, down) = (marker_reach + outline + half_width, marker_reach + half_line)
  [(0, down), (0, -down), (across, 0), (-across, 0)].map(((right, below)) => Label {
    place,
    text,
    x: (x_of(spot.east) + right).clamp(half_width, width - half_width),
    y: y_of(spot.north) + below,
    half_width,
  })
}

fn Label.has_room(self, day: Day, others: [Label]) -> Bool {
  half_line <= @y <= height - half_line
    and not day.spots().any(spot => @area().overlaps(marker_area(spot)))
    and not others.any(other => @area().overlaps(other.area()))
}

// About how wide a text would be by itself, so that fitting it to its label hardly stretches it.
fn natural_width(text: Str) -> Int {
  var total = unicode.display_width(text) * 8
  for letter in text.chars { total += extra_width(letter) }
  total
}

table extra_width(letter: Char) -> Int {
  ' ' or '\'' or ',' or '-' or '.' or 'I' or 'f' or 'i' or 'j' or 'l' or 'r' or 't' => -4
  'M' or 'W' or 'm' or 'w' or '…' => 4
  'A'..='Z'                       => 2
  else                            => 0
}

data Area { left: Int, right: Int, top: Int, bottom: Int }

fn Area.around(x: Int, y: Int, across: Int, down: Int) -> Area {
  Area { left: x - across, right: x + across, top: y - down, bottom: y + down }
}

fn Label.area(self) -> Area { Area.around(@x, @y, @half_width + outline, half_line) }

fn marker_area(spot: Spot) -> Area {
  Area.around(x_of(spot.east), y_of(spot.north), marker_reach, marker_reach)
}

fn Area.overlaps(self, other: Area) -> Bool {
  @left < other.right and other.left < @right and @top < other.bottom and other.top < @bottom
}

spec fn share_no_point(a: Area, b: Area) -> Bool {
  every x in a.left..a.right {
    every y in a.top..a.bottom { not (b.left <= x < b.right and b.top <= y < b.bottom) }
  }
}
