// Which of two routes is the better, leaving aside the hours. All running code asks here. The specs
// `improves`, `gains` and `standing` say the same in their own words, so that they can check it.
import ./day { Day }

pub data Rank { due: Int, stops: Int, driving: Int }

pub fn Rank.new(day: Day, route: [Size], driving: Int) -> Rank {
  Rank { due: day.count_due(route), stops: route.size, driving }
}

// It has more due stops, or as many and more stops.
pub fn Rank.gains_on(self, other: Rank) -> Bool {
  if @due != other.due { @due > other.due } else { @stops > other.stops }
}

// Driving only decides between two routes of which neither gains on the other.
pub fn Rank.beats(self, other: Rank) -> Bool {
  @gains_on(other) or (not other.gains_on(self) and @driving < other.driving)
}
