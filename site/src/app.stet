import ./player { Player }
import ./route_map { RouteMap }

view Page() {
  <div class="app">
    <header class="masthead">
      <h1>"Untangling an Inspection Round"</h1>
    </header>
    <main>
      <Player/>
      <div class="boards">
        <section class="panel"><RouteMap/></section>
      </div>
    </main>
  </div>
}
