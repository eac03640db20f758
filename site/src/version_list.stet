// Every route that has been accepted, to step back to.
import icons { Icon }
import ./narration
import ./planner
import ./search { Search }

pub view VersionList() {
  <section class="panel">
    <header>
      <h2>"Versions"</h2>
      <small>"Step back to any"</small>
    </header>
    <ol class="versions">
      for number in 0..planner.search.versions.size { <li><VersionButton number={number}/></li> }
    </ol>
  </section>
}

view VersionButton(number: Size) {
  version = planner.search.versions.get(number) else return
  stops = version.order.route.size.with_noun("stop", "stops")
  due = planner.today.count_due(version.order.route).with_noun("due stop", "due stops")
  counts = if planner.today.has_any_due() { "{stops}, {due}" } else { stops }

  <button
    class="plain"
    aria-label="Version {number}: {counts}, {version.driving} min of driving"
    aria-pressed={planner.shown.version == number}
    data-tip={origin(planner.search, number)}
    on.click={planner.go_to(version.step)}
  >
    <small>"v{number} · {stops}"</small>
    if planner.today.has_any_due() { <small>{due}</small> }
    <b>
      "{version.driving} min"
      if number > 0 and number == planner.search.best() {
        <span class="best" role="img" aria-label="Best so far"><Icon name={icons.star}/></span>
      }
    </b>
  </button>
}

fn origin(search: Search, number: Size) -> Text {
  if number == 0 { return "The empty route" }
  version = search.versions[number]
  move = narration.describe_move(search, search.trials[version.step - 1])
  "From version {version.parent}: {move}"
}
