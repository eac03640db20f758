// The picture on the map, to go inside an <svg>.
import ./day { Day, Spot, grid_height, grid_width }
import ./frame { Frame }
import ./map_layout { Leg, marker_reach, x_of, y_of }

pub view Drawing(day: Day, frame: Frame) {
  live labels = map_layout.labels(day)
  live legs = map_layout.legs(day, frame.order.route)
  live legs_before = map_layout.legs(day, frame.before)

  <Grid/>
  for i, leg in @legs_before key (i, leg) {
    if not leg.is_among(@legs) { <g class="leg dropped"><Line leg={leg}/></g> }
  }
  for i, leg in @legs key (i, leg) {
    <g
      class="leg driven"
      class.added={not leg.is_among(@legs_before)}
      class.rejected={frame.is_rejected()}
    >
      <Line leg={leg}/>
      <Arrow leg={leg}/>
    </g>
  }
  for i, label in @labels key i {
    <text
      class="name"
      class.of-office={label.place == :office}
      x={label.x}
      y={label.y}
      textLength={2 * label.half_width}
      lengthAdjust="spacingAndGlyphs"
    >
      {label.text}
    </text>
  }
  <Office spot={day.office}/>
  for i, restaurant in day.restaurants key i {
    stop = frame.order.route.find(Size(i))
    is_late = stop is some(at) and frame.timetable.visits[at].is_late
    <Marker spot={restaurant.spot} stop={stop} is_late={is_late} is_due={restaurant.is_due}/>
  }
}

view Grid() {
  <g class="grid" aria-hidden="true">
    for east in 0..=grid_width {
      <line
        x1={x_of(east)}
        x2={x_of(east)}
        y1={y_of(0)}
        y2={y_of(grid_height)}
        class.major={east % 6 == 0}
      />
      if east % 6 == 0 { <text x={x_of(east)} y={y_of(0) + 20}>"{east}"</text> }
    }
    for north in 0..=grid_height {
      <line
        x1={x_of(0)}
        x2={x_of(grid_width)}
        y1={y_of(north)}
        y2={y_of(north)}
        class.major={north % 6 == 0}
      />
      if north % 6 == 0 { <text x={x_of(0) - 20} y={y_of(north)}>"{north}"</text> }
    }
  </g>
}

view Line(leg: Leg) {
  <line
    x1={x_of(leg.from.east)}
    y1={y_of(leg.from.north)}
    x2={x_of(leg.to.east)}
    y2={y_of(leg.to.north)}
  />
}

// It's a little past the middle, so that a drive out and the same drive back each show one.
view Arrow(leg: Leg) {
  (x, y) = (F64(x_of(leg.from.east)), F64(y_of(leg.from.north)))
  (right, down) = (F64(x_of(leg.to.east)) - x, F64(y_of(leg.to.north)) - y)
  degrees = down.atan2(right).to_degrees()

  <path
    d="M-5 -5L6 0L-5 5Z"
    transform="translate({x + right * 0.55} {y + down * 0.55}) rotate({degrees})"
  />
}

view Office(spot: Spot) {
  <g class="office" transform="translate({x_of(spot.east)} {y_of(spot.north)})">
    <path d="M-11 11V-3L0 -13L11 -3V11Z"/>
  </g>
}

// `stop` is its position on the route, if it's placed.
view Marker(spot: Spot, stop: Size?, is_late: Bool, is_due: Bool) {
  <g
    class="marker"
    class.unplaced={stop is none}
    class.late={is_late}
    transform="translate({x_of(spot.east)} {y_of(spot.north)})"
  >
    if is_late { <circle class="halo" r={marker_reach}/> }
    if is_due {
      <rect class="due" x="-16" y="-16" width="32" height="32" rx="3"/>
    }
    <circle r={if stop is none { 9 } else { 13 }}/>
    if stop is some(position) { <text>"{position + 1}"</text> }
  </g>
}
