// The controls that move through the search.
import icons { Icon }
import ./planner

pub view Player() {
  <div class="player" role="group" aria-label="Search">
    <button
      class="icon"
      aria-label="Previous trial"
      disabled={planner.shown.step == 0}
      on.click={planner.step_back()}
    >
      <Icon name={icons.chevron_left}/>
    </button>
    <button
      class="icon"
      aria-label="Next trial"
      disabled={planner.is_at_end}
      on.click={planner.step_forward()}
    >
      <Icon name={icons.chevron_right}/>
    </button>
    <button disabled={planner.is_at_end} on.click={planner.skip_to_result()}>
      "Skip to result"
    </button>
  </div>
}
