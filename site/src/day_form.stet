// The dialog for her own hours, her speed and her office.
import widgets/dialog
import ./changes
import ./day_draft { DayDraft }
import ./planner

var is_open = false

pub fn open() {
  planner.pause()
  @is_open = true
}

pub view DayDialog() {
  if @is_open {
    <dialog.AlertDialog aria-label="Your day" on.close={@is_open = false}>
      <Form/>
    </dialog.AlertDialog>
  }
}

view Form() {
  var entry = DayDraft.from_day(planner.today)
  var problem = ""

  fn save() {
    changes.change_day(@entry.applied_to(planner.today))
    @is_open = false
  }

  <form on.submit={save() catch refusal { @problem = refusal.message }} on.input={@problem = ""}>
    <h2>"Your day"</h2>
    <div class="fields">
      <label>"Leave the office at" <input type="time" value={edit @entry.leaves_at}/></label>
      <label>"Be back by" <input type="time" value={edit @entry.back_by}/></label>
    </div>
    <label>
      <input type="checkbox" checked={edit @entry.leaves_later}/>"Leave later to cut waiting"
    </label>
    <small class="muted">
      "You never leave before the time that you entered, and you get back at the same minute."
    </small>
    <div class="fields">
      <label>"Office, blocks east" <input inputmode="numeric" value={edit @entry.east}/></label>
      <label>"Office, blocks north" <input inputmode="numeric" value={edit @entry.north}/></label>
    </div>
    <label>
      "Minutes to drive a block" <input inputmode="numeric" value={edit @entry.minutes_per_block}/>
    </label>
    <small class="muted">"Each drive is a straight line, rounded up to a whole minute."</small>
    if not @problem.is_empty() { <p class="alert danger" role="alert">{@problem}</p> }
    <footer>
      <button type="button" on.click={@is_open = false}>"Cancel"</button>
      <button class="primary">"Save"</button>
    </footer>
  </form>
}
