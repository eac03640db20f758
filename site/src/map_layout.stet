// Where things go on the map, in the units of its SVG.
import unicode
import ./day { Day, Place, Spot, grid_height, grid_width }

pub const block = 24
pub const margin = 32
pub const width = grid_width * block + 2 * margin
pub const height = grid_height * block + 2 * margin

const longest_label = 20
const letter_width = 7
const label_height = 16

pub fn x_of(east: Int) -> Int { margin + east * block }
pub fn y_of(north: Int) -> Int { height - margin - north * block }

pub data Point { x: F64, y: F64 }

pub fn Point.nearest_corner(self) -> Spot {
  east = ((@x - F64(x_of(0))) / F64(block)).round()
  north = ((F64(y_of(0)) - @y) / F64(block)).round()
  Spot { east: east.to_int_clamped(0, grid_width), north: north.to_int_clamped(0, grid_height) }
}

pub fn Point.nearest_place(self, day: Day, reach: F64) -> Place? {
  nearest = try day.spots().min_by(spot => @distance_to(spot))
  if @distance_to(nearest) <= reach { day.place_at(nearest) } else { none }
}

fn Point.distance_to(self, spot: Spot) -> F64 {
  (@x - F64(x_of(spot.east))).hypot(@y - F64(y_of(spot.north)))
}

pub data Leg { from: Spot, to: Spot }

// The drives of a route, from the office and back.
pub fn legs(day: Day, route: [Size]) -> List<Leg> {
  if route.is_empty() { return [] }
  spots = [day.office] + route.map(stop => day.restaurants[stop].spot) + [day.office]
  List.filled_by(route.size + 1, i => Leg { from: spots[i], to: spots[i + 1] })
}

// Whether one of the others is this drive, in either direction.
pub fn Leg.is_among(self, others: [Leg]) -> Bool {
  others.has(self) or others.has(Leg { from: @to, to: @from })
}

// `x` and `y` are the middle of the text.
pub data Label { text: Text, x: Int, y: Int }

// Puts each restaurant's name on the side of its marker where it covers least. That doesn't depend
// on the route, so the names stay still while the search plays.
pub fn labels(day: Day) -> List<Label> {
  spots = day.spots()

  // A marker takes about as much room as a label of three letters.
  var taken = spots.map(spot => Label { text: "(1)", x: x_of(spot.east), y: y_of(spot.north) })
  taken.push(sides("Office", day.office)[0])
  first_name = taken.size
  for restaurant in day.restaurants {
    choices = sides(unicode.truncate(restaurant.name, longest_label), restaurant.spot)
    best = choices.min_by(choice => taken.count(other => choice.overlaps(other)))
    taken.push(best else panic("A marker has four sides."))
  }

  taken[first_name..]
}

// Below, above, right and left, each moved in from the map's edge if it would be cut off there.
fn sides(text: Str, spot: Spot) -> List<Label> {
  half = half_width(text)
  [(0, 23), (0, -23), (half + 17, 0), (-half - 17, 0)].map(((right, down)) => Label {
    text,
    x: (x_of(spot.east) + right).clamp(half, width - half),
    y: y_of(spot.north) + down,
  })
}

fn Label.overlaps(self, other: Label) -> Bool {
  reach = half_width(@text) + half_width(other.text)
  (@x - other.x).abs() < reach and (@y - other.y).abs() < label_height
}

fn half_width(text: Str) -> Int { unicode.display_width(text) * letter_width / 2 }
