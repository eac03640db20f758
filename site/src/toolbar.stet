// The buttons at the top of the page.
import icons { Icon }
import ./changes
import ./day_form
import ./planner
import ./restaurant_form
import ./rounds { NewRoundButton }
import ./shared_undo
import ./sheet { PrintButton }

pub view Toolbar() {
  <div class="tools">
    <NewRoundButton/>
    <button class="ghost" on.click={restaurant_form.open_new(planner.today.free_spot())}>
      <Icon name={icons.plus}/>"Add restaurant"
    </button>
    <button class="ghost" on.click={day_form.open()}><Icon name={icons.clock}/>"Your day"</button>
    <button
      class="icon ghost"
      aria-label="Undo"
      data-tip="Undo a change to the day"
      disabled={not shared_undo.can_undo}
      on.click={changes.undo()}
    >
      <Icon name={icons.undo_2}/>
    </button>
    <button
      class="icon ghost"
      aria-label="Redo"
      data-tip="Redo"
      disabled={not shared_undo.can_redo}
      on.click={changes.redo()}
    >
      <Icon name={icons.redo_2}/>
    </button>
    <PrintButton/>
  </div>
}
