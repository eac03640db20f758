// Draws each arrival against the hours in which its kitchen can receive her.
import icons { Icon }
import extra/sortable
import ./clock
import ./day { Restaurant }
import ./due_tag { DueTag }
import ./planner
import ./reverse_form { ReverseButton }
import ./time_axis { TimeAxis }
import ./timetable { Visit }

live axis = TimeAxis(planner.today, planner.shown.timetable)

// The positions of the two lists on the board that rows are dragged on.
const route_list = 0
const unplaced_list = 1

pub view Timeline() {
  live order = planner.shown.order
  live board = sortable.board(
    [@order.route, @order.unplaced],
    restaurant => restaurant,
    restaurant => planner.today.restaurants.get(restaurant)?.name else "",
    on.move: try_drop(value),
  )

  task hold_still {
    run while @board.holding is not none

    planner.pause()
  }

  <div class="timeline">
    <Ticks/>
    <sortable.Column board={@board} index={route_list} label="Route" class="on-route">
      view row(restaurant) { <RestaurantLane restaurant={restaurant}/> }
    </sortable.Column>
    if not @order.route.is_empty() { <ReturnLane/> }
    <h3>"Unplaced ({@order.unplaced.size})"</h3>
    <sortable.Column board={@board} index={unplaced_list} label="Unplaced" class="off-route">
      view row(restaurant) { <RestaurantLane restaurant={restaurant}/> }
    </sortable.Column>
    <footer>
      "Think you can do better? Drag a row to try your own order."
      <ReverseButton/>
    </footer>
  </div>
}

fn try_drop(drop: sortable.Move<Size>) {
  match (drop.from.list == route_list, drop.to.list == route_list) {
    (true, true) => planner.try_own(:relocate(drop.from.index, drop.to.index))
    (true, false) => planner.try_own(:leave_out(drop.from.index))
    (false, true) => planner.try_own(:insert(drop.id, drop.to.index))
    (false, false) => {}
  }
}

pub view Legend() {
  <div class="legend" aria-hidden="true">
    <span><i class="permitted"></i>"May start"</span>
    <span><i class="drive"></i>"Drive"</span>
    <span><i class="arrival"></i>"Arrive"</span>
    <span><i class="wait"></i>"Wait"</span>
    <span><i class="visit"></i>"Visit"</span>
  </div>
}

view Ticks() {
  <div class="lane ticks" aria-hidden="true">
    <div class="track">
      for tick in @axis.ticks() {
        <span style.left="{@axis.at(tick)}%">{clock.time(tick)}</span>
      }
    </div>
    <span class="when">"Arrives"</span>
  </div>
}

view RestaurantLane(restaurant: Size) {
  kitchen = planner.today.restaurants.get(restaurant) else return
  stop = planner.shown.order.route.find(restaurant)
  visit = stop.map(position => planner.shown.timetable.visits[position])

  <div class="lane" class.late={visit?.is_late else false}>
    <span class="stop" class.open={stop is none}>
      if stop is some(position) { "{position + 1}" }
    </span>
    <span class="named">
      <span class="who">{kitchen.name}</span>
      if kitchen.is_due { <DueTag/> }
    </span>
    <div
      class="track"
      role="img"
      aria-label="May start {kitchen.hours_text()}"
      data-tip="May start {kitchen.hours_text()}"
    >
      for i, period in kitchen.hours key i {
        if not @axis.shows_any_of(period) { continue }
        <Bar kind="permitted" from={period.from} until={period.until}/>
      }
      <Rules/>
      if visit is some(made) { <VisitBars kitchen={kitchen} visit={made}/> }
    </div>
    <span class="when">
      if visit is some(made) { <Arrival kitchen={kitchen} visit={made}/> }
    </span>
  </div>
}

view VisitBars(kitchen: Restaurant, visit: Visit) {
  if visit.is_late {
    <Bar kind="overdue" from={kitchen.last_start()} until={visit.arrives}/>
  }
  <Bar kind="drive" from={visit.arrives - visit.drive} until={visit.arrives}/>
  <Bar kind="wait" from={visit.arrives} until={visit.starts}/>
  <Bar kind="visit" from={visit.starts} until={visit.leaves}/>
  <i class="arrival" style.left="{@axis.at(visit.arrives)}%"></i>
}

view Arrival(kitchen: Restaurant, visit: Visit) {
  <b>{clock.time(visit.arrives)}</b>
  if visit.is_late {
    " {visit.arrives - kitchen.last_start()} min late"
  } else if visit.starts > visit.arrives {
    " waits {visit.starts - visit.arrives} min"
  }
}

view ReturnLane() {
  (day, timetable) = (planner.today, planner.shown.timetable)
  overrun = timetable.back_at - day.back_by

  <div class="lane return" class.late={overrun > 0}>
    <span class="stop"><Icon name={icons.house}/></span>
    <span class="who">"Back at the office"</span>
    <div
      class="track"
      role="img"
      aria-label="Due back by {clock.time(day.back_by)}"
      data-tip="Due back by {clock.time(day.back_by)}"
    >
      <Bar kind="permitted" from={day.leaves_at} until={day.back_by}/>
      <Rules/>
      if overrun > 0 {
        <Bar kind="overdue" from={day.back_by} until={timetable.back_at}/>
      }
      <Bar kind="drive" from={timetable.back_at - timetable.drive_back} until={timetable.back_at}/>
      <i class="arrival" style.left="{@axis.at(timetable.back_at)}%"></i>
    </div>
    <span class="when">
      <b>{clock.time(timetable.back_at)}</b>
      if overrun > 0 { " {overrun} min late" }
    </span>
  </div>
}

view Rules() {
  for tick in @axis.ticks() { <i class="rule" style.left="{@axis.at(tick)}%"></i> }
}

view Bar(kind: Literal, from: Int, until: Int) {
  <i class={kind} style.left="{@axis.at(from)}%" style.right="{@axis.from_end(until)}%"></i>
}
