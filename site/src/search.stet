// The record of a search: every trial that has been made, and every version that has been accepted.
import ./agenda { as_listed, is_best_trade, is_trade_for, is_worth_trying, may_precede, turn }
import ./day { Day }
import ./order { Move, Order, Trade, applies }
import ./rank { Rank }
import ./timetable { Timetable, driving_along }
import ./trades { counts }
import ./verdict { Verdict, due_along, gains, improves, is_workable, judge }

// An accepted route. `parent` is the version that it improved on, and `step` is the number of the
// trial that made it, counting from 1. Both are 0 for the empty route that a search begins with.
pub data Version { order: Order, driving: Int, parent: Size, step: Size }

fn Version.rank(self, day: Day) -> Rank { Rank(day, @order.route, @driving) }

// `order` is the result of the move, and `against` is the version that it had to beat. If she
// made the move herself, `own_from` is the step that she was looking at.
pub data Trial {
  move: Move,
  order: Order,
  driving: Int,
  against: Size,
  verdict: Verdict,
  own_from: Size?,
}

// `waiting` has the single moves that are still to be tried on the newest version, with the next
// one last. If there's a `trade`, it comes before them.
pub type Search {
  pub readonly day: Day,
  pub readonly versions: List<Version>,
  pub readonly trials: List<Trial>,
  waiting: List<Move>,
  trade: Trade? = none,
}
  claim @versions.size > 0
  // With Order's own claim, this says that each of the day's restaurants appears exactly once.
  claim every version in @versions { version.order.count == @day.restaurants.size }
  claim every trial in @trials { trial.order.count == @day.restaurants.size }
  // No accepted route starts a visit outside its permitted hours.
  claim every version in @versions { is_workable(@day, version.order.route) }
  // A version that gains no stop and no due stop has strictly less driving than the one that it was
  // made from.
  claim every number, version in @versions {
    number == 0
      or (version.parent < number
        and improves(@day, @versions[version.parent].order.route, version.order.route))
  }
  // No version has fewer due stops than the one that it came from.
  claim every version in @versions {
    version.parent < @versions.size
      and due_along(@day, version.order.route)
        >= due_along(@day, @versions[version.parent].order.route)
  }
  claim every version in @versions { version.driving == driving_along(@day, version.order.route) }
  // What's recorded of a trial is true of its order.
  claim every trial in @trials { is_recorded_truly(@day, @versions, trial) }
  // After the empty route, the versions are just the trials that were kept, in the same order.
  claim @versions[0].step == 0 and @versions[0].order.route.is_empty()
  claim every number, version in @versions { number == 0 or was_kept(@trials, version) }
  claim every earlier, trial in @trials {
    if trial.verdict == :kept {
      any version in @versions { version.step == earlier + 1 }
    }
  }
  claim every later in 0..@versions.size {
    every earlier in 0..later { @versions[earlier].step < @versions[later].step }
  }
  // No move that would improve the newest version has been missed.
  claim is_agenda_for(
    @day,
    @versions[@versions.size - 1].order,
    has_grown(@day, @versions),
    @waiting,
  )
  // Nor has a trade that would count.
  claim is_trade_for(
    @day,
    @versions[@versions.size - 1].order,
    has_grown(@day, @versions),
    @waiting.last(),
    @trade,
  )
  // She can always step back, since nothing loses or alters a version or a trial.
  claim every method { only_adds(old self, self) }

spec fn is_recorded_truly(day: Day, versions: [Version], trial: Trial) -> Bool {
  trial.against < versions.size
    and versions[trial.against].order.count == day.restaurants.size
    and trial.order.count == day.restaurants.size
    and trial.verdict == judge(day, versions[trial.against].order.route, trial.order.route)
    and trial.driving == driving_along(day, trial.order.route)
}

spec fn was_kept(trials: [Trial], version: Version) -> Bool {
  if not (1 <= version.step <= trials.size) { return false }
  trial = trials[version.step - 1]
  trial.verdict == :kept and trial.order == version.order and trial.against == version.parent
}

// This is about single moves. A trade has to do more than improve the route.
spec fn would_keep(day: Day, order: Order, move: Move) -> Bool {
  order.count == day.restaurants.size
    and move is not :trade(_)
    and order.after(move) is some(next)
    and judge(day, order.route, next.route) == :kept
}

// Every move that would be kept is still waiting to be tried, and each comes in its turn.
spec fn is_agenda_for(day: Day, order: Order, is_growing: Bool, waiting: [Move]) -> Bool {
  (every move in waiting { is_worth_trying(day, order, move) })
    and (every move: Move {
      if would_keep(day, order, move) { waiting.has(as_listed(move)) }
    })
    and every sooner in 0..waiting.size {
      every later in 0..sooner {
        may_precede(day, order, is_growing, waiting[sooner], waiting[later])
      }
    }
}

// The newest version is the empty route, or it gained a stop or a due stop.
spec fn has_grown(day: Day, versions: [Version]) -> Bool {
  newest = versions.last() else return true
  parent = versions.get(newest.parent) else return true
  versions.size == 1 or gains(day, parent.order.route, newest.order.route)
}

spec fn only_adds(before: Search, after: Search) -> Bool {
  identical(after.day, before.day)
    and after.versions.size >= before.versions.size
    and after.trials.size >= before.trials.size
    and (every number, version in before.versions { identical(after.versions[number], version) })
    and (every number, trial in before.trials { identical(after.trials[number], trial) })
}

pub fn Search.new(take day: Day) -> Search {
  claim never panics
  claim identical(result.day, day) and result.trials.is_empty()

  order = Order.all_unplaced(day.restaurants.size)
  driving = Timetable(day, order.route).driving()
  waiting = agenda.moves_to_try(day, order, is_growing: true).reversed()
  Search { day, versions: [Version { order, driving, parent: 0, step: 0 }], trials: [], waiting }
}

pub fn Search.is_finished(self) -> Bool {
  // It never stops while a single move would improve its newest version.
  claim if result {
    every move: Move { not would_keep(@day, @versions[@newest()].order, move) }
  }

  // Nor does it stop while a trade would count.
  claim if result {
    every trade: Trade { not counts(@day, @versions[@newest()].order, trade) }
  }

  @waiting.is_empty() and @trade is none
}

// A trade may still be left.
pub fn Search.has_no_single_move_left(self) -> Bool {
  claim if result {
    every move: Move { not would_keep(@day, @versions[@newest()].order, move) }
  }

  @waiting.is_empty()
}

pub fn Search.newest(self) -> Size { @versions.size - 1 }

// The version with the most due stops, then the most stops, and then the least driving.
pub fn Search.best(self) -> Size {
  claim result < @versions.size
  claim every other in @versions {
    not improves(@day, @versions[result].order.route, other.order.route)
  }

  // A tie goes to the later one, so she's never sent back to a version that's only as good.
  claim every later in result + 1..@versions.size {
    improves(@day, @versions[later].order.route, @versions[result].order.route)
  }

  ranks = @versions.map(version => version.rank(@day))
  var best: Size = 0
  for number in 1..ranks.size {
    if not ranks[best].beats(ranks[number]) { best = number }
  }

  best
}

// How many versions were made by trials of hers.
pub fn Search.own_versions(self) -> Int {
  claim (result > 0) == any version in @versions {
    @trial_at(version.step) is some(trial) and trial.own_from is not none
  }

  @trials.count(trial => trial.verdict == :kept and trial.own_from is not none)
}

// steps.stet says what each step means.
pub fn Search.trial_at(self, step: Size) -> read Trial? {
  if step == 0 { none } else { @trials.get(step - 1) }
}

// The version that stands after a step. A rejected trial leaves the one that it failed to beat.
pub fn Search.version_at(self, step: Size) -> Size {
  claim result < @versions.size
  claim every number, version in @versions {
    if version.step == step { result == number }
  }

  claim if @trial_at(step) is some(trial) {
    if trial.verdict == :kept {
      @versions[result].order == trial.order
    } else {
      result == trial.against
    }
  }

  claim if step > @trials.size { result == @newest() }

  if @versions.find_where(version => version.step == step) is some(made) { return made }
  @trial_at(step)?.against else @newest()
}

pub fn Search.order_at(self, step: Size) -> Order {
  if @trial_at(step) is some(trial) { trial.order } else { @versions[@version_at(step)].order }
}

// Makes one more trial, unless the search has finished.
pub fn Search.try_next(edit self) {
  claim never panics

  // Letting the search go on never leaves her with a worse route than she had.
  claim @versions.size == old @versions.size
    or improves(@day, old @versions[@newest()].order.route, @versions[@newest()].order.route)

  // Each trial makes a version or uses up a move, which is why the search ends.
  claim old @is_finished()
    or @versions.size > old @versions.size
    or @waiting.size < old @waiting.size
  claim if old @is_finished() {
    identical(self, old self)
  } else {
    @trials.size == old @trials.size + 1
      and @trials.last() is some(trial)
      and trial.own_from is none
      and trial.against == old @newest()
      and @versions[trial.against].order.after(trial.move) == trial.order
  }

  // It passes over no move that would be kept, so a stop goes in where it adds least driving.
  spec before = old @versions[@newest()].order
  claim if not old @is_finished() and @trials.last() is some(trial) {
    every other: Move {
      if would_keep(@day, before, other) {
        may_precede(@day, before, has_grown(@day, old @versions), trial.move, as_listed(other))
      }
    }
  }

  // A trade is the best that counts, and is always kept. No other trial takes the turn of one.
  claim if not old @is_finished() and @trials.last() is some(trial) {
    is_growing = has_grown(@day, old @versions)
    if trial.move is :trade(trade) {
      trial.verdict == :kept and is_best_trade(@day, before, trade)
    } else {
      every other: Trade {
        if counts(@day, before, other) {
          turn(@day, before, is_growing, trial.move) < turn(@day, before, is_growing, :trade(other))
        }
      }
    }
  }

  move = if @trade is some(trade) { Move.trade(trade) } else { @waiting.last() else return }
  order = @versions[@newest()].order.after(move) else panic("The move was made for this order.")
  if @record(move, order, against: @newest(), own_from: none) == :kept { return }

  // No good move is lost with this one, since any that's listed as it leaves the same route.
  prove every other: Move {
    if as_listed(other) == move { not would_keep(@day, before, other) }
  } by {
    agenda.listed_move_is_the_same(before, other)
  }

  _ = @waiting.pop()
  has_tried_others = agenda.inserts_other(@day, move)
  @trade = agenda.trade_to_make(
    @day,
    @versions[@versions.size - 1].order,
    @waiting.last(),
    has_tried_others,
  )
}

// Tries a move of her own on the order at a step, even a rejected one, so that she can get to a
// better route by way of worse ones. If it's kept, the search goes on from there.
pub fn Search.try_own(edit self, step: Size, move: Move) -> Bool {
  claim never panics
  spec start = old @order_at(step)
  claim result == (applies(start, move) and move is not :trade(_))
  claim if not result { identical(self, old self) }
  claim if result {
    @trials.size == old @trials.size + 1
      and @trials.last() is some(trial)
      and trial.own_from == step
      and trial.move == move
      and trial.against == old @version_at(step)
      and start.after(move) == trial.order
  }

  if move is :trade(_) { return false }  // Only the search trades.
  order = @order_at(step).after(move) else return false
  _ = @record(move, order, against: @version_at(step), own_from: step)
  true
}

pub fn Search.finish(edit self) {
  spec before = old @versions[@newest()].order.route
  claim @is_finished()
  claim not improves(@day, @versions[@newest()].order.route, before)
  claim never panics
  claim terminates

  while not @is_finished() {
    decreases (
      @day.restaurants.size - due_along(@day, @versions[@newest()].order.route),
      @versions[@newest()].order.unplaced.size,
      @versions[@newest()].driving,
      @waiting.size,
    )

    @try_next()
  }
}

fn Search.record(
  edit self,
  move: Move,
  take order: Order,
  against: Size,
  own_from: Size?,
) -> Verdict {
  proved require order.count == @day.restaurants.size and against < @versions.size

  outcome = judge(@day, @versions[against].order.route, order.route)
  driving = Timetable(@day, order.route).driving()
  if outcome == :kept {
    is_growing = Rank(@day, order.route, driving).gains_on(@versions[against].rank(@day))
    @versions.push(Version { order, driving, parent: against, step: @trials.size + 1 })
    prove is_growing == has_grown(@day, @versions)
    @waiting = agenda.moves_to_try(@day, order, is_growing).reversed()
    prove is_agenda_for(@day, order, is_growing, @waiting)
    @trade = agenda.trade_to_make(@day, order, @waiting.last(), has_tried_others: false)
  }

  @trials.push(Trial { move, order, driving, against, verdict: outcome, own_from })
  outcome
}
