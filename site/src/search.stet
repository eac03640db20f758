// The record of a search: every trial that has been made, and every version that has been accepted.
import ./agenda
import ./day { Day }
import ./order { Move, Order }
import ./timetable { Timetable, driving_along }
import ./verdict { Verdict, improves, is_workable, judge }

// An accepted route. `parent` is the version that it improved on, and `step` is the number of the
// trial that made it, counting from 1. Both are 0 for the empty route that a search begins with.
pub data Version { order: Order, driving: Int, parent: Size, step: Size }

// `order` is the result of the move, and `against` is the version that it had to beat. If she
// made the move herself, `own_from` is the step that she was looking at.
pub data Trial {
  move: Move,
  order: Order,
  driving: Int,
  against: Size,
  verdict: Verdict,
  own_from: Size?,
}

// `waiting` has the moves that are still to be tried on the newest version, with the next one last.
pub type Search {
  pub readonly day: Day,
  pub readonly versions: List<Version>,
  pub readonly trials: List<Trial>,
  waiting: List<Move>,
}
  claim @versions.size > 0
  // With Order's own claim, this says that each of the day's restaurants appears exactly once.
  claim every version in @versions { version.order.count == @day.restaurants.size }
  claim every trial in @trials { trial.order.count == @day.restaurants.size }
  // No accepted route starts a visit outside its permitted hours.
  claim every version in @versions { is_workable(@day, version.order.route) }
  // A version that adds no stop has strictly less driving than the one that it was made from.
  claim every number, version in @versions {
    number == 0
      or (version.parent < number
        and improves(@day, @versions[version.parent].order.route, version.order.route))
  }
  claim every version in @versions { version.driving == driving_along(@day, version.order.route) }

pub fn Search.new(take day: Day) -> Search {
  order = Order.all_unplaced(day.restaurants.size)
  driving = Timetable(day, order.route).driving()
  waiting = agenda.moves_to_try(day, order, is_growing: true).reversed()
  Search { day, versions: [Version { order, driving, parent: 0, step: 0 }], trials: [], waiting }
}

pub fn Search.is_finished(self) -> Bool { @waiting.is_empty() }

pub fn Search.newest(self) -> Size { @versions.size - 1 }

// The version with the most stops, and of those the least driving.
pub fn Search.best(self) -> Size {
  ranks = @versions.map(version => (version.order.unplaced.size, version.driving))
  var best: Size = 0
  for number in 1..ranks.size {
    if ranks[number] <= ranks[best] { best = number }
  }

  best
}

// Step 0 is the empty route, each trial is a step, and a finished search has one more for its
// result.
pub fn Search.last_step(self) -> Size {
  if @is_finished() and not @trials.is_empty() { @trials.size + 1 } else { @trials.size }
}

pub fn Search.trial_at(self, step: Size) -> read Trial? {
  if step == 0 { none } else { @trials.get(step - 1) }
}

// The version that stands after a step. A rejected trial leaves the one that it failed to beat.
pub fn Search.version_at(self, step: Size) -> Size {
  if @versions.find_where(version => version.step == step) is some(made) { return made }
  @trial_at(step)?.against else @newest()
}

pub fn Search.order_at(self, step: Size) -> Order {
  if @trial_at(step) is some(trial) { trial.order } else { @versions[@version_at(step)].order }
}

// Makes one more trial, unless the search has finished.
pub fn Search.try_next(edit self) {
  // Letting the search go on never leaves her with a worse route than she had.
  claim @versions.size == old @versions.size
    or improves(@day, old @versions[@newest()].order.route, @versions[@newest()].order.route)

  move = @waiting.pop() else return
  order = @versions[@newest()].order.after(move) else panic("The move was made for this order.")
  @record(move, order, against: @newest(), own_from: none)
}

// Tries a move of her own on the order at a step, even a rejected one, so that she can get to a
// better route by way of worse ones. If it's kept, the search goes on from there.
pub fn Search.try_own(edit self, step: Size, move: Move) -> Bool {
  order = @order_at(step).after(move) else return false
  @record(move, order, against: @version_at(step), own_from: step)
  true
}

pub fn Search.finish(edit self) {
  while not @is_finished() { @try_next() }
}

fn Search.record(edit self, move: Move, take order: Order, against: Size, own_from: Size?) {
  proved require order.count == @day.restaurants.size

  // She can always step back, since no version is ever lost or altered.
  claim @versions.size >= old @versions.size
  claim every number, version in old @versions { identical(@versions[number], version) }

  is_growing = order.route.size > @versions[against].order.route.size
  outcome = judge(@day, @versions[against].order.route, order.route)
  driving = Timetable(@day, order.route).driving()
  if outcome == :kept {
    @versions.push(Version { order, driving, parent: against, step: @trials.size + 1 })
    @waiting = agenda.moves_to_try(@day, order, is_growing).reversed()
  }

  @trials.push(Trial { move, order, driving, against, verdict: outcome, own_from })
}
