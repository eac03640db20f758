// The story of the step that's showing, with its figures.
import ./clock
import ./narration { Story }
import ./planner

pub view Banner() {
  live story = Story(planner.search, planner.shown)
  live timetable = planner.shown.timetable

  // With no stops, she never leaves the office.
  fn time_of(minute: Int) -> Text {
    if @timetable.visits.is_empty() { "–" } else { clock.time(minute) }
  }

  <section class="panel banner tone-{@story.tone.name}" aria-label="This step">
    <div class="story" role="status" aria-live={if planner.is_playing { "off" } else { "polite" }}>
      <h2>
        <span class="verdict">{@story.badge}</span>" "<span class="title">{@story.title}</span>
      </h2>
      <p>
        if planner.passed_over > 0 {
          <b>
            "Play passed over {planner.passed_over.with_noun("more rejected insertion", "more rejected insertions")}."
          </b>" "
        }
        {@story.detail}
      </p>
    </div>
    <dl class="figures">
      <div><dt>"Driving"</dt><dd>"{@timetable.driving()} "<small>"min"</small></dd></div>
      <div><dt>"Waiting"</dt><dd>"{@timetable.waiting()} "<small>"min"</small></dd></div>
      <div>
        <dt>"Stops"</dt>
        <dd>"{@timetable.visits.size} "<small>"of {planner.today.restaurants.size}"</small></dd>
      </div>
      <div><dt>"Leave at"</dt><dd>{time_of(@timetable.leaves_at)}</dd></div>
      <div><dt>"Back at"</dt><dd>{time_of(@timetable.back_at)}</dd></div>
    </dl>
  </section>
}
