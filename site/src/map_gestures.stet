// What a mouse, a pen or a finger does on the map: points, clicks, or drags a marker.
import browser
import extra/sortable/dragging
import ./changes
import ./day { Day, Place, Spot }
import ./map_layout { width }
import ./planner

// `day` is the day as it was at the press, and `preview` is what a drop would make of it.
pub data Drag {
  pointer: Int,
  by_finger: Bool,
  start: (F64, F64),
  place: Place,
  day: Day,
  preview: Day,
}

pub helper map_gestures(on.click_place: Place, on.click_corner: Spot) {
  var drag: Drag? = none

  // The free corner that a mouse or a pen is pointing at.
  pub var empty_corner: Spot? = none

  // The browser ends a drag with a click, which mustn't open a form.
  var has_dragged = false

  // Whether the latest press, anywhere on the page, came while another finger was down.
  var is_pinch = false

  // A finger has to rest before it picks anything up, since one that moves at once is scrolling.
  live resting = dragging.drag<Drag>(on.lift: pick_up(value))

  pub live is_dragging = @drag is not none

  // Undo or another tab can change the day during a drag. Its preview is of the day before that, so
  // it's then neither drawn nor dropped, which would take that change back.
  pub live droppable: Drag? = if @drag is some(held) and held.day == planner.today {
    held
  } else {
    none
  }

  task cancel_on_escape {
    run while @is_dragging

    await Window.wait_for_key("Escape")
    cancel()
  }

  // Two fingers are a pinch, wherever the second one lands. This hears it before `press` does.
  pub fn watch_for_pinches() {
    window.on_pointerdown(event => {
      @is_pinch = not event.is_primary
      if not @is_pinch { return }
      @resting.stop()
      if @drag is some(held) and held.by_finger { cancel() }
    }, capture: true)
  }

  pub fn press(event: PointerEvent) {
    if @is_dragging or event.button != 0 or (event.touch and @is_pinch) { return }
    @has_dragged = false
    place = place_under(event) else return
    start = (event.client_x, event.client_y)
    day = planner.today
    pressed = Drag { pointer: event.id, by_finger: event.touch, start, place, day, preview: day }
    if event.touch { @resting.begin(pressed, event.handle) } else { pick_up(pressed) }
  }

  fn pick_up(pressed: Drag) {
    @resting.stop()
    planner.pause()
    @drag = pressed
  }

  pub fn follow(event: PointerEvent) {
    corner = corner_under(event)
    is_free = not @is_dragging and not event.touch and place_under(event) is none
    @empty_corner = if is_free { corner } else { none }
    held = @drag else return
    if held.pointer != event.id { return }
    if is_more_than_a_slip(held.start, event) { @has_dragged = true }
    if @has_dragged {
      @drag = Drag { ..held, preview: held.day.moving(held.place, corner) else return }
    }
  }

  pub fn release(event: PointerEvent) {
    if @drag?.pointer != event.id { return }
    dropped = @droppable?.preview
    @drag = none
    changes.change_day(dropped else return)
  }

  pub fn cancel() { @drag = none }

  pub fn leave() { @empty_corner = none }

  pub fn click(event: PointerEvent) {
    if @has_dragged { return }
    match place_under(event) {
      some(place) => on.click_place(place)
      none => on.click_corner(corner_under(event))
    }
  }
}

// A click or a tap seldom ends on the pixel where it began.
fn is_more_than_a_slip(start: (F64, F64), event: PointerEvent) -> Bool {
  pixels = (event.client_x - start.0).hypot(event.client_y - start.1)
  pixels > if event.touch { 10.0 } else { 5.0 }
}

fn point_of(event: PointerEvent) -> map_layout.Point {
  scale = F64(width) / event.width
  map_layout.Point { x: event.x * scale, y: event.y * scale }
}

fn corner_under(event: PointerEvent) -> Spot { point_of(event).nearest_corner() }

// A finger covers more than a block of a phone's map, so it reaches further than a mouse.
fn place_under(event: PointerEvent) -> Place? {
  point_of(event).nearest_place(planner.today, reach: if event.touch { 30.0 } else { 17.0 })
}
