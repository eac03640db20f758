// The map, on which she places restaurants and drags them about.
import browser
import extra/sortable/dragging
import ./changes
import ./day { Day, Place, Spot }
import ./day_form
import ./map_drawing { Drawing }
import ./map_layout { height, width, x_of, y_of }
import ./planner
import ./restaurant_form

// `day` is the day as it was at the press, and `preview` is what a drop would make of it.
data Drag { pointer: Int, by_finger: Bool, start: (F64, F64), place: Place, day: Day, preview: Day }

pub view RouteMap() {
  var drag: Drag? = none
  var empty_corner: Spot? = none

  // The browser ends a drag with a click, which mustn't open a form.
  var has_dragged = false

  // A finger has to rest before it picks anything up, since one that moves at once is scrolling.
  live resting = dragging.drag<Drag>(on.lift: pick_up(value))

  task cancel_on_escape {
    run while @drag is not none

    await Window.wait_for_key("Escape")
    @drag = none
  }

  fn press(event: PointerEvent) {
    focus_map()
    if @drag is not none or event.button != 0 or is_second_finger(event) { return }
    @has_dragged = false
    place = place_under(event) else return
    start = (event.client_x, event.client_y)
    day = planner.today
    pressed = Drag { pointer: event.id, by_finger: event.touch, start, place, day, preview: day }
    if event.touch { @resting.begin(pressed, event.handle) } else { pick_up(pressed) }
  }

  fn pick_up(pressed: Drag) {
    @resting.stop()
    planner.pause()
    @drag = pressed
  }

  // Two fingers are a pinch, wherever on the page the second one lands.
  fn watch_for_pinches() {
    window.on_pointerdown(event => {
      if event.is_primary { return }
      @resting.stop()
      if @drag is some(held) and held.by_finger { @drag = none }
    }, capture: true)
  }

  fn follow(event: PointerEvent) {
    corner = corner_under(event)
    is_free = @drag is none and not event.touch and place_under(event) is none
    @empty_corner = if is_free { corner } else { none }
    held = @drag else return
    if held.pointer != event.id { return }
    if is_more_than_a_slip(held.start, event) { @has_dragged = true }
    if @has_dragged {
      @drag = Drag { ..held, preview: held.day.moving(held.place, corner) else return }
    }
  }

  fn release(event: PointerEvent) {
    held = @drag else return
    if held.pointer != event.id { return }
    @drag = none
    if held.day == planner.today { changes.change_day(held.preview) }
  }

  fn click(event: PointerEvent) {
    if @has_dragged { return }
    match place_under(event) {
      some(place) => open_form(place)
      none => restaurant_form.open_new(corner_under(event))
    }
  }

  <svg
    class="map"
    class.dragging={@drag is not none}
    viewBox="0 0 {width} {height}"
    role="presentation"
    on.mount={watch_for_pinches()}
    on.pointerdown={press(event)}
    on.mousedown={event.prevent_default()}
    on.contextmenu={focus_map()}
    on.pointermove={follow(event)}
    on.pointerup={release(event)}
    on.pointercancel={@drag = none}
    on.pointerleave={@empty_corner = none}
    on.touchmove={if @drag is not none { event.prevent_default() }}
    on.click={click(event)}
  >
    drawn = if @drag is some(held) and held.day == planner.today {
      held.preview
    } else {
      planner.today
    }
    if @drag is some(held) and held.by_finger and held.day == planner.today {
      spot = drawn.spot_of(held.place)
      <circle class="picked-up" cx={x_of(spot.east)} cy={y_of(spot.north)} r="56"/>
    }
    <Drawing day={drawn} frame={planner.shown}/>
    if @empty_corner is some(corner) {
      <path class="plus" d="M{x_of(corner.east) - 7} {y_of(corner.north)}h14m-7 -7v14"/>
    }
    <Handle name="Office" place={:office} spot={drawn.office}/>
    // Without the count in the key, removing a restaurant would pass its focus to the next.
    for i, restaurant in drawn.restaurants key (i, drawn.restaurants.size) {
      <Handle
        name={restaurant.name}
        place={:restaurant(Size(i))}
        spot={restaurant.spot}
        is_due={restaurant.is_due}
      />
    }
  </svg>
}

pub view MapLegend() {
  <div class="legend" aria-hidden="true">
    <span><i class="same"></i>"Route"</span>
    <span><i class="new" class.failed={planner.shown.is_rejected()}></i>"Added by the trial"</span>
    <span><i class="old"></i>"Dropped by the trial"</span>
    if planner.today.has_any_due() { <span><i class="due"></i>"Due today"</span> }
  </div>
}

// Lies over a marker, so that the keys can move it or open its form, and pointing shows its name.
view Handle(name: Str, place: Place, spot: Spot, is_due: Bool = false) {
  fn nudge(east: Int, north: Int) {
    corner = Spot.clamped(spot.east + east, spot.north + north)
    changes.change_day(planner.today.moving(place, corner) else return)
  }

  <circle
    class="handle"
    cx={x_of(spot.east)}
    cy={y_of(spot.north)}
    r="15"
    role="button"
    tabindex="0"
    aria-label="{name}, {spot.east} east and {spot.north} north{if is_due { ", due today" } else { "" }}"
    data-tip={name}
    on.keydown={
      is_modified = event.shift or event.alt or event.ctrl or event.meta
      if is_modified and event.key.starts_with("Arrow") { return }
      match event.key {
        "ArrowLeft" => nudge(-1, 0)
        "ArrowRight" => nudge(1, 0)
        "ArrowUp" => nudge(0, 1)
        "ArrowDown" => nudge(0, -1)
        "Enter" | " " => open_form(place)
        else => return
      }
      event.prevent_default()
      event.stop_propagation()
    }
  />
  <path
    class="arrows"
    transform="translate({x_of(spot.east)} {y_of(spot.north)})"
    d="M-30 0l9 -7v14zM30 0l-9 -7v14zM0 -30l-7 9h14zM0 30l-7 -9h14z"
  />
}

// A marker that has the focus takes the arrow keys, so a press gives the focus to the map's
// panel, and a form then returns it there. The map stops a mousedown from focusing a marker, but a
// long press can do that without one, just before its contextmenu.
fn focus_map() {
  panel = document.get_element_by_id("map")?.as<HTMLElement>() else panic("The map has a panel.")
  panel.focus(prevent_scroll: true)
}

fn open_form(place: Place) {
  match place {
    :office => day_form.open()
    :restaurant(position) => restaurant_form.open(position)
  }
}

fn is_second_finger(event: PointerEvent) -> Bool {
  event.touch and event_of(event.handle)?.as<browser.PointerEvent>()?.is_primary == false
}

// A click or a tap seldom ends on the pixel where it began.
fn is_more_than_a_slip(start: (F64, F64), event: PointerEvent) -> Bool {
  pixels = (event.client_x - start.0).hypot(event.client_y - start.1)
  pixels > if event.touch { 10.0 } else { 5.0 }
}

fn point_of(event: PointerEvent) -> map_layout.Point {
  scale = F64(width) / event.width
  map_layout.Point { x: event.x * scale, y: event.y * scale }
}

fn corner_under(event: PointerEvent) -> Spot { point_of(event).nearest_corner() }

// A finger covers more than a block of a phone's map, so it reaches further than a mouse.
fn place_under(event: PointerEvent) -> Place? {
  point_of(event).nearest_place(planner.today, reach: if event.touch { 30.0 } else { 17.0 })
}
