// The dialog in which a restaurant is added or changed.
import icons { Icon }
import widgets/dialog
import ./changes
import ./day { Restaurant, Spot }
import ./draft { Draft, PeriodDraft }
import ./planner

var opened: Draft? = none

pub fn open_new(spot: Spot) {
  planner.pause()
  @opened = Draft { east: spot.east, north: spot.north }
}

pub fn open(position: Size) {
  planner.pause()
  @opened = Draft.from_restaurant(planner.today.restaurants[position])
}

pub view RestaurantDialog() {
  if @opened is some(first) {
    <dialog.AlertDialog aria-label="Restaurant" on.close={@opened = none}>
      <Form first={first}/>
    </dialog.AlertDialog>
  }
}

view Form(first: Draft) {
  var entry = first
  var problem = ""

  fn save() {
    day = @entry.applied_to(planner.today) catch refusal {
      @problem = refusal.message
      return
    }

    changes.change_day(day)
    @opened = none
  }

  fn remove(seen: Restaurant) {
    changes.remove_restaurant(seen) catch refusal {
      @problem = refusal.message
      return
    }

    @opened = none
  }

  <form on.submit={save()} on.input={@problem = ""}>
    <h2>
      if first.replaces is none { "Add a restaurant" } else { "Edit restaurant" }
    </h2>
    <label>"Name" <input autofocus autocomplete="off" value={edit @entry.name}/></label>
    <div class="fields">
      <label>
        "Visit (minutes)" <input inputmode="numeric" value={edit @entry.visit_minutes}/>
      </label>
      <label>"Blocks east" <input inputmode="numeric" value={edit @entry.east}/></label>
      <label>"Blocks north" <input inputmode="numeric" value={edit @entry.north}/></label>
    </div>
    <Hours hours={edit @entry.hours}/>
    <label><input type="checkbox" checked={edit @entry.is_due}/>"Due today"</label>
    if not @problem.is_empty() { <p class="alert danger" role="alert">{@problem}</p> }
    <footer>
      if first.replaces is some(saved) {
        <button type="button" class="ghost danger apart" on.click={remove(saved)}>"Remove"</button>
      }
      <button type="button" on.click={@opened = none}>"Cancel"</button>
      <button class="primary">"Save"</button>
    </footer>
  </form>
}

view Hours(edit hours: List<PeriodDraft>) {
  <fieldset>
    <legend>"Hours in which a visit may start"</legend>
    for i in 0..@hours.size {
      <div class="period">
        <input type="time" aria-label="Period {i + 1} from" value={edit @hours[i].from}/>
        "to"
        <input type="time" aria-label="Period {i + 1} until" value={edit @hours[i].until}/>
        <button
          type="button"
          class="icon ghost"
          aria-label="Remove period {i + 1}"
          disabled={@hours.size == 1}
          on.click={_ = @hours.remove(i)}
        >
          <Icon name={icons.x}/>
        </button>
      </div>
    }
    <div>
      <button type="button" class="small" on.click={@hours.push(PeriodDraft {})}>
        <Icon name={icons.plus}/>"Add a period"
      </button>
    </div>
  </fieldset>
}
