// The dialog that explains the galaxy, and lists the keyboard's shortcuts.
import icons { Icon }
import widgets/dialog
import widgets/shortcuts
import ./keys

var is_open = false

pub fn open() { @is_open = true }

pub view Help() {
  <button class="ghost icon" aria-label="Help" data-tip="Help" on.click={open()}>
    <Icon name={icons.circle_question_mark}/>
  </button>
  if @is_open {
    <dialog.Dialog class="help" aria-label="About the galaxy" on.close={@is_open = false}>
      <div class="stack">
        <h2>"Stars are built from gas that earlier stars have used"</h2>
        <p>
          "Nobody drew these arms. Each exploding star sets off births beside it, and the rings turn at different rates, which stretches every burst into a streak. "
          "Each generation leaves a little more ash in the gas, until there's enough for planets."
        </p>
        <ul>
          <li>"Pour for a few seconds near the edge, and then watch Planets on fast forward."</li>
          <li>"A tap of Spark can chill a hot cloud and light it."</li>
          <li>
            "Yours follows the gas that you pour, into stars, out of them, and into new ones."
          </li>
          <li>
            "Scroll or pinch to zoom in, and drag with two fingers or the right button to look around."
          </li>
          <li>"Start over from an empty sky, and paint a galaxy of your own."</li>
          <li class="wide-only">
            "With no mouse, Tab to the galaxy. The arrows aim, Enter taps, and Shift with an arrow looks around."
          </li>
        </ul>
        <div class="wide-only"><shortcuts.Sheet commands={keys.commands}/></div>
        <button class="primary" on.click={@is_open = false}>"Back to the galaxy"</button>
      </div>
    </dialog.Dialog>
  }
}
