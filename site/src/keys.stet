// The keyboard's shortcuts. The page sends every key here.
import widgets/shortcuts { Command }
import ./controls
import ./help
import ./lens
import ./pointer
import ./views { View }
import ./world { Tool }

type Action = show(View) | choose(Tool) | tap_anywhere | zoom(F64) | pause | fast_forward | help

pub const commands: List<Command<Action>> = [
  Command { id: :show(:starlight), label: "Show the starlight", keys: "1" },
  Command { id: :show(:gas), label: "Show the gas", keys: "2" },
  Command { id: :show(:ash), label: "Show the ash", keys: "3" },
  Command { id: :show(:planets), label: "Show the planets", keys: "4" },
  Command { id: :show(:yours), label: "Show what's yours", keys: "5" },
  Command { id: :choose(:pour), label: "Pour gas", keys: "g" },
  Command { id: :choose(:spark), label: "Spark clouds", keys: "s" },
  Command { id: :tap_anywhere, label: "Tap somewhere at random", keys: "t" },
  Command { id: :zoom(2.0), label: "Zoom in", keys: "plus" },
  Command { id: :zoom(0.5), label: "Zoom out", keys: "-" },
  Command { id: :zoom(0.0), label: "Show all", keys: "0" },
  Command { id: :pause, label: "Pause or play", keys: "p" },
  Command { id: :fast_forward, label: "Fast forward", keys: "f" },
  Command { id: :help, label: "Show this help", keys: "?" },
]

// On many keyboards, + shares its key with =, and needs Shift.
const unlisted: List<Command<Action>> = [
  Command { id: :zoom(2.0), label: "Zoom in", keys: "shift+plus" },
  Command { id: :zoom(2.0), label: "Zoom in", keys: "=" },
]

var listener = shortcuts.Listener()

pub fn press(event: KeyEvent) {
  if @listener.press(event, commands + unlisted) is some(command) {
    // A switch would flip back and forth while its key was held.
    if not (event.repeat and command is :pause | :fast_forward) { run(command) }
    return
  }

  // While nothing has the focus, the other keys are the galaxy's.
  if event.target_is_self { pointer.press_key(event) }
}

fn run(command: Action) {
  match command {
    :show(shown) => views.choose(shown)
    :choose(tool) => controls.choose(tool)
    :tap_anywhere => pointer.tap_anywhere()
    :zoom(scale) => lens.zoom_by(scale)
    :pause => controls.toggle_pause()
    :fast_forward => controls.toggle_fast_forward()
    :help => help.open()
  }
}
