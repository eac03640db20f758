// The map, on which she places restaurants and moves them about.
import browser
import ./changes
import ./day { Place, Spot }
import ./day_form
import ./map_drawing { Drawing }
import ./map_gestures { map_gestures }
import ./map_layout { height, width, x_of, y_of }
import ./planner
import ./restaurant_form

const panel_id = "map"

// The panel can take the focus only so that `focus_panel` can give it that.
pub view MapPanel() {
  <section id={panel_id} class="panel" aria-label="Map" tabindex="-1">
    <div class="beside">
      <header>
        <h2>"Map"</h2>
        <small>
          "Click to add a restaurant. Drag one to move it. With a finger, rest on it first."
        </small>
      </header>
      <RouteMap/>
      <MapLegend/>
    </div>
  </section>
}

// A marker that has the focus takes the arrow keys, so a press gives the focus to the map's
// panel, and a form then returns it there. The map stops a mousedown from focusing a marker, but a
// long press can do that without one, just before its contextmenu.
fn focus_panel() {
  panel = document.get_element_by_id(panel_id)?.as<HTMLElement>() else panic("The map has a panel.")
  panel.focus(prevent_scroll: true)
}

view RouteMap() {
  live gestures =
    map_gestures(on.click_place: open_form(value), on.click_corner: restaurant_form.open_new(value))

  <svg
    class="map"
    class.dragging={@gestures.is_dragging}
    viewBox="0 0 {width} {height}"
    role="presentation"
    on.mount={@gestures.watch_for_pinches()}
    on.pointerdown={
      focus_panel()
      @gestures.press(event)
    }
    on.mousedown={event.prevent_default()}
    on.contextmenu={focus_panel()}
    on.pointermove={@gestures.follow(event)}
    on.pointerup={@gestures.release(event)}
    on.pointercancel={@gestures.cancel()}
    on.pointerleave={@gestures.leave()}
    on.touchmove={if @gestures.is_dragging { event.prevent_default() }}
    on.click={@gestures.click(event)}
  >
    drawn = @gestures.droppable?.preview else planner.today
    if @gestures.droppable is some(held) and held.by_finger {
      spot = drawn.spot_of(held.place)
      <circle class="picked-up" cx={x_of(spot.east)} cy={y_of(spot.north)} r="56"/>
    }
    <Drawing day={drawn} frame={planner.shown}/>
    if @gestures.empty_corner is some(corner) {
      <path class="plus" d="M{x_of(corner.east) - 7} {y_of(corner.north)}h14m-7 -7v14"/>
    }
    <Handle name="Office" place={:office} spot={drawn.office}/>
    // Without the count in the key, removing a restaurant would pass its focus to the next.
    for i, restaurant in drawn.restaurants key (i, drawn.restaurants.size) {
      <Handle
        name={restaurant.name}
        place={:restaurant(Size(i))}
        spot={restaurant.spot}
        is_due={restaurant.is_due}
      />
    }
  </svg>
}

view MapLegend() {
  <div class="legend" aria-hidden="true">
    <span><i class="same"></i>"Route"</span>
    <span><i class="new" class.failed={planner.shown.is_rejected()}></i>"Added by the trial"</span>
    <span><i class="old"></i>"Dropped by the trial"</span>
    if planner.today.has_any_due() { <span><i class="due"></i>"Due today"</span> }
  </div>
}

// Lies over a marker, so that the keys can move it or open its form, and pointing shows its name.
view Handle(name: Str, place: Place, spot: Spot, is_due: Bool = false) {
  fn nudge(east: Int, north: Int) {
    corner = Spot.clamped(spot.east + east, spot.north + north)
    changes.change_day(planner.today.moving(place, corner) else return)
  }

  <circle
    class="handle"
    cx={x_of(spot.east)}
    cy={y_of(spot.north)}
    r="15"
    role="button"
    tabindex="0"
    aria-label="{name}, {spot.east} east and {spot.north} north{if is_due { ", due today" } else { "" }}"
    data-tip={name}
    on.keydown={
      is_modified = event.shift or event.alt or event.ctrl or event.meta
      if is_modified and event.key.starts_with("Arrow") { return }
      match event.key {
        "ArrowLeft" => nudge(-1, 0)
        "ArrowRight" => nudge(1, 0)
        "ArrowUp" => nudge(0, 1)
        "ArrowDown" => nudge(0, -1)
        "Enter" | " " => open_form(place)
        else => return
      }
      event.prevent_default()
      event.stop_propagation()
    }
  />
  <path
    class="arrows"
    transform="translate({x_of(spot.east)} {y_of(spot.north)})"
    d="M-30 0l9 -7v14zM30 0l-9 -7v14zM0 -30l-7 9h14zM0 30l-7 -9h14z"
  />
}

fn open_form(place: Place) {
  match place {
    :office => day_form.open()
    :restaurant(position) => restaurant_form.open(position)
  }
}
