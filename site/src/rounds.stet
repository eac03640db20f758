// Buttons that deal with a whole round: starting one, and keeping one in a file.
import browser
import icons { Icon }
import json
import uploads
import widgets/toasts
import ./changes
import ./day { Day }
import ./planner
import ./reading
import ./sample { sample_day }
import ./saved { Saved }

pub view NewRoundButton() {
  // She keeps her office and her own hours.
  <button
    class="ghost"
    disabled={planner.today.restaurants.is_empty()}
    on.click={switch_to(
      Saved { day: Day { ..planner.today, restaurants: [] } },
      "The grid is clear.",
    )}
  >
    <Icon name={icons.file}/>"New round"
  </button>
}

pub view FileButtons() {
  <button
    class="ghost small"
    disabled={planner.today == sample_day}
    on.click={switch_to(Saved { day: sample_day }, "This is the sample.")}
  >
    <Icon name={icons.route}/>"Load the sample"
  </button>
  <uploads.FileButton
    class="ghost small"
    accept=".json"
    multiple={false}
    on.files={for file in value { open_file(file) }}
  >
    <Icon name={icons.folder_open}/>"Open a file"
  </uploads.FileButton>
  <button class="ghost small" on.click={download()}><Icon name={icons.download}/>"Download"</button>
}

fn switch_to(round: Saved, news: Str) {
  changes.replace_round(round)
  toasts.show("{news} Undo brings back the round that you had.")
}

fn download() {
  text = json.encode(planner.round())
  Files.download(File([text], "inspection-round.json"))
}

action open_file(file: File) {
  queue if running

  text = await Files.read_text(file)
  round = reading.from_file(text else "") catch refusal {
    return toasts.show("That file wasn't opened. {refusal.message}", kind: :error)
  }

  switch_to(round, "The file is open.")
}
