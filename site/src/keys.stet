// The keyboard's shortcuts.
import widgets/dialog
import widgets/shortcuts { Command }
import ./changes
import ./planner

type Action = play | back | forward | next_version | result | undo | redo | help

const commands: List<Command<Action>> = [
  Command { id: Action.play, label: "Play or pause", keys: "p" },
  Command { id: Action.back, label: "Previous trial", keys: "left" },
  Command { id: Action.forward, label: "Next trial", keys: "right" },
  Command { id: Action.next_version, label: "Next kept move", keys: "shift+right" },
  Command { id: Action.result, label: "Skip to result", keys: "r" },
  Command { id: Action.undo, label: "Undo a change to the day", keys: "mod+z" },
  Command { id: Action.redo, label: "Redo", keys: "mod+shift+z" },
  Command { id: Action.help, label: "Show these shortcuts", keys: "?" },
]

var listener = shortcuts.Listener()
var shows_help = false

pub fn press(event: KeyEvent) {
  chosen = @listener.press(event, commands) else return
  match chosen {
    :play => planner.play_or_pause()
    :back => planner.step_back()
    :forward => planner.step_forward()
    :next_version => planner.skip_to_next_version()
    :result => planner.skip_to_result()
    :undo => changes.undo()
    :redo => changes.redo()
    :help => @shows_help = true
  }
}

pub view KeysHelp() {
  <button class="link" on.click={@shows_help = true}>"Keyboard shortcuts"</button>
  if @shows_help {
    <dialog.Dialog aria-label="Shortcuts" on.close={@shows_help = false}>
      <div class="stack">
        <h2>"Shortcuts"</h2>
        <shortcuts.Sheet commands={commands}/>
        <p>
          "To move a restaurant or the office, press Tab until its marker on the map has arrows "
          "round it. Each arrow key then moves it by a block, and Enter opens its form."
        </p>
        <button on.click={@shows_help = false}>"Close"</button>
      </div>
    </dialog.Dialog>
  }
}
