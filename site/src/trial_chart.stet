// A bar for each trial, as tall as its driving. A slider lies over the bars, to move among them.
import ./planner
import ./search { Search }

// With only a few trials, the bars would otherwise be very wide.
const fewest_slots = 54

pub view TrialChart() {
  live slots = max(planner.last_in_reach + 1, fewest_slots)
  live tallest = max(planner.search.trials.map(trial => trial.driving).max() else 0, 1)
  live kept = planner.search.newest()

  <div class="trials">
    <div class="chart">
      // The picture is upside down, so that a bar's height is its minutes.
      <svg viewBox="0 0 {@slots} {@tallest}" preserveAspectRatio="none" aria-hidden="true">
        if planner.last_in_reach > 0 {
          <rect class="cursor" x={planner.shown.step} width="1" height={@tallest}/>
        }
        <path class="rejected" d={bars(planner.search, are_kept: false)}/>
        <path class="kept" d={bars(planner.search, are_kept: true)}/>
        <path class="standing" d={standing_line(planner.search)}/>
      </svg>
      if planner.search.trials.is_empty() {
        <p>"Each trial will leave a bar here, as tall as its driving."</p>
      } else {
        <input
          type="range"
          aria-label="Trial"
          min="0"
          max={planner.last_in_reach}
          value={planner.shown.step}
          style.width="{F64(planner.last_in_reach + 1) * 100.0 / F64(@slots)}%"
          on.input={planner.go_to(value)}
        />
      }
    </div>
    <p class="tally">
      <b>
        if planner.shown.trial is none {
          {planner.search.trials.size.with_noun("trial", "trials")}
        } else {
          "Trial {planner.shown.step.with_commas()}"
        }
      </b>
      <span class="kept">"{@kept} kept"</span>
      <span class="rejected">"{(planner.search.trials.size - @kept).with_commas()} rejected"</span>
    </p>
  </div>
}

// There can be thousands of trials, so all the bars of one color are a single path.
fn bars(search: Search, are_kept: Bool) -> Text {
  var path = ""
  for i, trial in search.trials {
    if (trial.verdict == :kept) == are_kept { path.add("M{i + 1}.2 0v{trial.driving}h.6V0z") }
  }

  path
}

// The driving of the version that stands after each trial. A red bar that ends below this line is a
// shorter order that failed.
fn standing_line(search: Search) -> Text {
  var path = "M1 0"
  for trial in search.trials {
    driving = if trial.verdict == :kept {
      trial.driving
    } else {
      search.versions[trial.against].driving
    }

    path.add("V{driving}h1")
  }

  path
}
