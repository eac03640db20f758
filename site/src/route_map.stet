// The map of the step that's showing.
import ./map_drawing { Drawing }
import ./map_layout { height, width }
import ./planner

pub view RouteMap() {
  <svg class="map" viewBox="0 0 {width} {height}" role="group" aria-label="Map">
    <Drawing day={planner.today} frame={planner.shown}/>
  </svg>
}
