import widgets/tooltips
import ./banner { Banner }
import ./player { Player }
import ./route_map { RouteMap }
import ./timeline { Legend, Timeline }
import ./version_list { VersionList }

view Page() {
  <div class="app">
    <header class="masthead">
      <h1>"Untangling an Inspection Round"</h1>
    </header>
    <main>
      <Player/>
      <Banner/>
      <div class="boards">
        <section class="panel"><RouteMap/></section>
        <section class="panel">
          <header><h2>"Arrivals and permitted hours"</h2><Legend/></header>
          <Timeline/>
        </section>
      </div>
      <VersionList/>
    </main>
    <tooltips.Tooltips/>
  </div>
}
