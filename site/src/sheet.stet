// What goes on paper. It's always an accepted version, even while a rejected trial is on the
// screen. It stays in the page, hidden, so that the browser's own Print command gets it too.
import fields
import icons { Icon }
import extra/data_table { Query, column }
import ./clock
import ./day { max_restaurants }
import ./due_tag { DueTag }
import ./frame
import ./map_drawing { Drawing }
import ./map_layout { height, width }
import ./planner
import ./unplaced

live number = planner.shown.version
live printed = frame.of_version(planner.search, @number)

pub view PrintButton() {
  <button
    class.primary={planner.stage.invites_printing}
    disabled={planner.today.restaurants.is_empty()}
    on.click={print()}
  >
    <Icon name={icons.printer}/>"Print version {@number}"
  </button>
}

fn print() {
  claim Window.print.calls.size == 1  // No test can see the browser's dialog.

  planner.pause()
  Window.print()
}

pub view Sheet() {
  (day, timetable) = (planner.today, @printed.timetable)

  <article class="day-sheet">
    <h1>"Inspection round, version {@number}"</h1>
    if day.has_any_due() {
      <p class="due-summary">{due_summary(day.count_due(@printed.order.unplaced))}</p>
    }
    <p class="summary">
      "{timetable.visits.size.with_noun("stop", "stops")} and {timetable.driving()} min of driving."
      if not timetable.visits.is_empty() {
        " Leave the office at {clock.time(timetable.leaves_at)}, and be back at "
        "{clock.time(timetable.back_at)} after a last drive of {timetable.drive_back} min."
      }
    </p>
    <Stops/>
    <Unplaced/>
    <svg viewBox="0 0 {width} {height}" role="img" aria-label="The route">
      <Drawing day={day} frame={@printed}/>
    </svg>
  </article>
}

fn due_summary(left_out: Int) -> Text {
  if left_out == 0 { return "No due restaurant is left out." }
  "{left_out.with_noun("due restaurant is", "due restaurants are")} left out."
}

pub data Stop {
  stop: Text,
  drive: Text,
  arrives: Text,
  starts: Text,
  leaves: Text,
  hours: Text,
  is_due: Bool,
}

pub Stop is fields.Fields

view Stops() {
  live stops = List.filled_by(@printed.order.route.size, position => stop_at(position))
  live columns = [
    column("stop", "Stop", sortable: false, cell_class: "wrap"),
    column("drive", "Drive", sortable: false, width: 72),
    column("arrives", "Arrive", sortable: false),
    column("starts", "Start", sortable: false),
    column("leaves", "Leave", sortable: false),
    column("hours", "May start", sortable: false, cell_class: "wrap"),
  ]
  live table =
    data_table.table(@stops, row => row.stop, @columns, Query { page_size: max_restaurants })

  <data_table.Table table={@table} label="Stops" empty="This version has no stops." cards={false}>
    view cell(row, field) {
      "{@table.cell_text(row, field)}"
      if field == "stop" and row.is_due { " "<DueTag/> }
    }
  </data_table.Table>
}

fn stop_at(position: Size) -> Stop {
  visit = @printed.timetable.visits[position]
  kitchen = planner.today.restaurants[visit.restaurant]
  Stop {
    stop: "{position + 1}. {kitchen.name}",
    drive: "{visit.drive} min",
    arrives: clock.time(visit.arrives),
    starts: clock.time(visit.starts),
    leaves: clock.time(visit.leaves),
    hours: kitchen.hours_text(),
    is_due: kitchen.is_due,
  }
}

view Unplaced() {
  order = @printed.order

  <h2>"Unplaced stops ({order.unplaced.size})"</h2>
  if order.unplaced.is_empty() { <p>"Every restaurant is on the route."</p> }
  <ul>
    for restaurant in unplaced.due_first(planner.today, order) {
      kitchen = planner.today.restaurants[restaurant]
      reason = unplaced.reason(planner.today, order, restaurant, @printed.timetable.leaves_at)
      <li>
        <b>{kitchen.name}</b>
        if kitchen.is_due { " "<DueTag/> }
        " ({kitchen.visit_minutes} min, may start {kitchen.hours_text()}). "
        {reason.text()}
      </li>
    }
  </ul>
}
