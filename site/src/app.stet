import widgets/toasts
import widgets/tooltips
import ./banner { Banner }
import ./day_form { DayDialog }
import ./keys { KeysHelp }
import ./planner
import ./player { Player }
import ./restaurant_form { RestaurantDialog }
import ./restaurant_table { RestaurantTable }
import ./route_map { MapPanel }
import ./shared_undo
import ./sheet { Sheet }
import ./timeline { Legend, Timeline }
import ./toolbar { Toolbar }
import ./version_list { VersionList }

view Page() {
  <div on.keydown={keys.press(event)}>
    <Screen/>
    <Sheet/>
  </div>
}

view Screen() {
  <div class="app">
    <header class="masthead">
      <h1>"Untangling an Inspection Round"</h1>
      <Toolbar/>
    </header>
    <main>
      if planner.has_sample_instead {
        <p class="alert danger" role="alert">
          "The round that this browser had kept couldn't be read, so this is the sample."
        </p>
      }
      if shared_undo.lacks_room {
        <p class="alert warning" role="status">
          "This browser has no room to keep all of Undo, so a reload will lose some of it."
        </p>
      }
      <Player/>
      <Banner/>
      <Boards/>
      <VersionList/>
      <RestaurantTable/>
    </main>
    <footer>"Your round is kept in this browser, and isn't sent anywhere. "<KeysHelp/></footer>
    <RestaurantDialog/>
    <DayDialog/>
    <toasts.ToastList/>
    <tooltips.Tooltips/>
  </div>
}

view Boards() {
  <div class="boards">
    <MapPanel/>
    <section class="panel">
      <header><h2>"Arrivals and permitted hours"</h2><Legend/></header>
      if planner.today.restaurants.is_empty() {
        <p class="empty">
          "Each restaurant that you place gets a row here, with its permitted hours."
        </p>
      } else {
        <Timeline/>
      }
    </section>
  </div>
}
