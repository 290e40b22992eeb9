// The keyboard's shortcuts, and the dialog that explains the galaxy and lists them.
import icons { Icon }
import widgets/dialog
import widgets/shortcuts { Command }
import ./controls
import ./lens
import ./pointer
import ./views { View }
import ./world { Tool }

type Action = show(View) | choose(Tool) | tap_anywhere | zoom(F64) | pause | fast_forward | help

const commands: List<Command<Action>> = [
  Command { id: :show(:starlight), label: "Show the starlight", keys: "1" },
  Command { id: :show(:gas), label: "Show the gas", keys: "2" },
  Command { id: :show(:ash), label: "Show the ash", keys: "3" },
  Command { id: :show(:planets), label: "Show the planets", keys: "4" },
  Command { id: :show(:yours), label: "Show what's yours", keys: "5" },
  Command { id: :choose(:pour), label: "Pour gas", keys: "g" },
  Command { id: :choose(:spark), label: "Spark clouds", keys: "s" },
  Command { id: :tap_anywhere, label: "Tap somewhere at random", keys: "t" },
  Command { id: :zoom(2.0), label: "Zoom in", keys: "plus" },
  Command { id: :zoom(0.5), label: "Zoom out", keys: "-" },
  Command { id: :zoom(0.0), label: "Show all", keys: "0" },
  Command { id: :pause, label: "Pause or play", keys: "p" },
  Command { id: :fast_forward, label: "Fast forward", keys: "f" },
  Command { id: :help, label: "Show this help", keys: "?" },
]

// On many keyboards, + shares its key with =, and needs Shift.
const unlisted: List<Command<Action>> = [
  Command { id: :zoom(2.0), label: "Zoom in", keys: "shift+plus" },
  Command { id: :zoom(2.0), label: "Zoom in", keys: "=" },
]

var listener = shortcuts.Listener()
var is_open = false

pub fn press(event: KeyEvent) {
  if @listener.press(event, commands + unlisted) is some(command) {
    // A switch would flip back and forth while its key was held.
    if not (event.repeat and command is :pause | :fast_forward) { run(command) }
    return
  }

  // While nothing has the focus, the other keys are the galaxy's.
  if event.target_is_self { pointer.press_key(event) }
}

fn run(command: Action) {
  match command {
    :show(shown) => views.choose(shown)
    :choose(tool) => controls.choose(tool)
    :tap_anywhere => pointer.tap_anywhere()
    :zoom(scale) => lens.zoom_by(scale)
    :pause => controls.toggle_pause()
    :fast_forward => controls.toggle_fast_forward()
    :help => @is_open = true
  }
}

pub view Help() {
  <button class="ghost icon" aria-label="Help" data-tip="Help" on.click={@is_open = true}>
    <Icon name={icons.circle_question_mark}/>
  </button>
  if @is_open {
    <dialog.Dialog class="help" aria-label="About the galaxy" on.close={@is_open = false}>
      <div class="stack">
        <h2>"Stars are built from gas that earlier stars have used"</h2>
        <p>
          "Nobody drew these arms. Each exploding star sets off births beside it, and the rings turn at different rates, which stretches every burst into a streak. "
          "Each generation leaves a little more ash in the gas, until there's enough for planets."
        </p>
        <ul>
          <li>"Pour for a few seconds near the edge, and then watch Planets on fast forward."</li>
          <li>"A tap of Spark can chill a hot cloud and light it."</li>
          <li>
            "Yours follows the gas that you pour, into stars, out of them, and into new ones."
          </li>
          <li>
            "Scroll or pinch to zoom in, and drag with two fingers or the right button to look around."
          </li>
          <li>"Start over from an empty sky, and paint a galaxy of your own."</li>
          <li class="wide-only">
            "With no mouse, Tab to the galaxy. The arrows aim, Enter taps, and Shift with an arrow looks around."
          </li>
        </ul>
        <div class="wide-only"><shortcuts.Sheet commands={commands}/></div>
        <button class="primary" on.click={@is_open = false}>"Back to the galaxy"</button>
      </div>
    </dialog.Dialog>
  }
}
