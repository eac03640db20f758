// Lets her try reversing a stretch of the order that's showing.
import icons { Icon }
import widgets/menus
import ./planner

pub view ReverseButton() {
  <menus.Popover
    popup_label="Reverse a stretch"
    class="small"
    disabled={planner.shown.order.route.size < 2}
  >
    view label() { <Icon name={icons.arrow_up_down}/>"Reverse a stretch" }
    <Form key={planner.shown.order.route}/>
  </menus.Popover>
}

view Form() {
  var one_end: Size = 0
  var other_end: Size = 1

  // The stops would otherwise change while she's choosing among them.
  task hold_still { planner.pause() }

  fn try_it() {
    planner.try_own(:reverse(min(@one_end, @other_end), max(@one_end, @other_end)))
    menus.close_popover()
  }

  <form on.submit={try_it()}>
    <StopField label="From" position={edit @one_end}/>
    <StopField label="To" position={edit @other_end}/>
    <button class="primary" disabled={@one_end == @other_end}>"Try it"</button>
  </form>
}

view StopField(label: Str, edit position: Size) {
  <label>
    {label}
    <select value={edit @position}>
      for at, stop in planner.shown.order.route key at {
        <option value="{at}">"{at + 1}. {planner.today.restaurants[stop].name}"</option>
      }
    </select>
  </label>
}
