import widgets/toasts
import widgets/tooltips
import ./banner { Banner }
import ./day_form { DayDialog }
import ./player { Player }
import ./restaurant_form { RestaurantDialog }
import ./restaurant_table { RestaurantTable }
import ./route_map { RouteMap }
import ./sheet { Sheet }
import ./timeline { Legend, Timeline }
import ./toolbar { Toolbar }
import ./version_list { VersionList }

view Page() {
  <div class="app">
    <header class="masthead">
      <h1>"Untangling an Inspection Round"</h1>
      <Toolbar/>
    </header>
    <main>
      <Player/>
      <Banner/>
      <div class="boards">
        <section class="panel">
          <header>
            <h2>"Map"</h2><small>"Click to add a restaurant. Drag one to move it."</small>
          </header>
          <RouteMap/>
        </section>
        <section class="panel">
          <header><h2>"Arrivals and permitted hours"</h2><Legend/></header>
          <Timeline/>
        </section>
      </div>
      <VersionList/>
      <RestaurantTable/>
    </main>
    <RestaurantDialog/>
    <DayDialog/>
    <toasts.ToastList/>
    <tooltips.Tooltips/>
  </div>
  <Sheet/>
}
