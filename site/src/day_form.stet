// The dialog for her own hours, her speed and her office.
import widgets/dialog
import ./changes
import ./clock
import ./day { Day, East, North, Pace, Spot }
import ./planner
import ./refusal { refuse, refuse_stale }

var is_open = false

pub fn open() {
  planner.pause()
  @is_open = true
}

pub view DayDialog() {
  if @is_open {
    <dialog.AlertDialog aria-label="Your day" on.close={@is_open = false}>
      <Form/>
    </dialog.AlertDialog>
  }
}

// The part of the day that this form shows.
live settings = Day { ..planner.today, restaurants: [] }

view Form() {
  var seen = @settings
  var leaves = clock.time(planner.today.leaves_at)
  var back = clock.time(planner.today.back_by)
  var leaves_later = planner.today.leaves_later
  var pace: Pace? = planner.today.minutes_per_block
  var east: East? = planner.today.office.east
  var north: North? = planner.today.office.north
  var problem = ""

  fn save() {
    if @settings != @seen { refuse_stale("Your day") }
    leaves_at = clock.parse(@leaves) else refuse("Say when you leave.")
    back_by = clock.parse(@back) else refuse("Say when you have to be back.")
    if back_by <= leaves_at { refuse("Your day has to end after it starts.") }
    minutes_per_block = @pace else refuse("Say how long it takes to drive a block.")
    office = Spot {
      east: @east else refuse("Say where the office is."),
      north: @north else refuse("Say where the office is."),
    }

    if planner.today.place_at(office) is some(:restaurant(_)) {
      refuse("A restaurant is on that corner. Use the next one.")
    }

    changes.change_day(Day {
      ..planner.today,
      office,
      leaves_at,
      back_by,
      minutes_per_block,
      leaves_later: @leaves_later,
    })

    @is_open = false
  }

  <form on.submit={save() catch refusal { @problem = refusal.message }} on.input={@problem = ""}>
    <h2>"Your day"</h2>
    <div class="fields">
      <label>"Leave the office at" <input type="time" value={edit @leaves}/></label>
      <label>"Be back by" <input type="time" value={edit @back}/></label>
    </div>
    <label><input type="checkbox" checked={edit @leaves_later}/>"Leave later to cut waiting"</label>
    <small class="muted">
      "You never leave before the time that you entered, and you get back at the same minute."
    </small>
    <div class="fields">
      <label>"Office, blocks east" <input inputmode="numeric" value={edit @east}/></label>
      <label>"Office, blocks north" <input inputmode="numeric" value={edit @north}/></label>
    </div>
    <label>"Minutes to drive a block" <input inputmode="numeric" value={edit @pace}/></label>
    <small class="muted">"Each drive is a straight line, rounded up to a whole minute."</small>
    if not @problem.is_empty() { <p class="alert danger" role="alert">{@problem}</p> }
    <footer>
      <button type="button" on.click={@is_open = false}>"Cancel"</button>
      <button class="primary">"Save"</button>
    </footer>
  </form>
}
