// The controls that move through the search.
import icons { Icon }
import ./planner
import ./trial_chart { TrialChart }

table Speed | label: Str | pause: Duration {
  slow      | "Slow"     | 4s
  steady    | "Steady"   | 1200ms
  fast      | "Fast"     | 250ms
}

pub view Player() {
  var speed = Speed.steady

  task play {
    run while planner.is_playing
    restart on @speed

    loop {
      await sleep(@speed.pause)
      planner.play_on()
    }
  }

  <section class="panel player" aria-label="Search">
    <div class="controls">
      <PlayButton/>
      <button
        class="icon ghost"
        aria-label="Previous trial"
        data-tip="Previous trial"
        disabled={planner.shown.step == 0}
        on.click={planner.step_back()}
      >
        <Icon name={icons.chevron_left}/>
      </button>
      <Forward label="Next trial" on.click={planner.step_forward()}>
        <Icon name={icons.chevron_right}/>
      </Forward>
      <Forward label="Next kept move" on.click={planner.skip_to_next_version()}>
        <Icon name={icons.chevrons_right}/>
      </Forward>
      <Forward label="Skip to result" on.click={planner.skip_to_result()}>
        <Icon name={icons.chevron_last}/>
      </Forward>
      <select aria-label="Speed" value={edit @speed}>
        for choice in Speed.all { <option value={choice.name}>{choice.label}</option> }
      </select>
    </div>
    <TrialChart/>
  </section>
}

view PlayButton() {
  <button
    class="play"
    class.primary={not planner.stage.is_end}
    disabled={planner.today.restaurants.is_empty()}
    on.click={planner.play_or_pause()}
  >
    if planner.is_playing {
      <Icon name={icons.pause}/>"Pause"
    } else if planner.stage == :final_result {
      <Icon name={icons.rotate_ccw}/>"Replay"
    } else {
      <Icon name={icons.play}/>"Play"
    }
  </button>
}

view Forward(label: Literal, children: view(), ...button) {
  <button
    class="icon ghost"
    aria-label={label}
    data-tip={label}
    disabled={planner.stage.is_end}
    ...
  >
    children()
  </button>
}
