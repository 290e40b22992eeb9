// What the viewer has chosen, and the buttons that change it.
import icons { Icon }
import widgets/menus
import ./galaxy { Conditions }
import ./world { Beginning, Tool }

type SpinPercent = Int where 0 <= it <= 200

pub var tool = Tool.pour

// Someone who has asked for less motion gets a still galaxy, until they press Play.
var is_paused = Window.matches_media("(prefers-reduced-motion: reduce)")
var is_fast = false
var spin_percent: SpinPercent = 100
var has_infall = true
var new_beginning: Beginning? = none

// How many times faster than usual the galaxy runs.
pub live speed = if @is_paused { 0.0 } else if @is_fast { 5.0 } else { 1.0 }
pub live conditions = Conditions { spin: F64(@spin_percent) / 100.0, has_infall: @has_infall }

pub fn choose(chosen: Tool) { @tool = chosen }

pub fn toggle_pause() { @is_paused = not @is_paused }

pub fn toggle_fast_forward() { @is_fast = not @is_fast }

pub fn take_new_beginning() -> Beginning? { @new_beginning.take() }

// An empty sky would soon fill up if gas kept falling in.
fn start_over(beginning: Beginning) {
  @new_beginning = beginning
  @has_infall = beginning != :empty
}

table hint_for(chosen: Tool) -> Str {
  :pour  => "Tap the galaxy to toss in gas, or hold to pour."
  :spark => "Tap or drag across a cold cloud to light it."
}

// `children` go at the end of the row.
pub view Toolbar(children: view()) {
  <footer class="toolbar">
    <p class="hint">{hint_for(@tool)}</p>
    <div class="segmented" role="group" aria-label="Tool">
      <button aria-pressed={@tool == :pour} on.click={@tool = :pour}>
        <Icon name={icons.cloud}/>
        "Pour"
      </button>
      <button aria-pressed={@tool == :spark} on.click={@tool = :spark}>
        <Icon name={icons.sparkles}/>
        "Spark"
      </button>
    </div>
    <div class="playback">
      <PlayButtons/>
      <Settings/>
      <StartOver/>
      children()
    </div>
  </footer>
}

view PlayButtons() {
  live label = if @is_paused { "Play" } else { "Pause" }

  <button class="ghost icon" aria-label={@label} data-tip={@label} on.click={toggle_pause()}>
    <Icon name={if @is_paused { icons.play } else { icons.pause }}/>
  </button>
  <button
    class="ghost icon"
    aria-label="Fast forward"
    data-tip="Fast forward"
    aria-pressed={@is_fast}
    on.click={toggle_fast_forward()}
  >
    <Icon name={icons.fast_forward}/>
  </button>
}

view Settings() {
  <menus.Popover
    class="ghost icon"
    aria-label="Conditions"
    data-tip="Conditions"
    popup_label="The galaxy's conditions"
  >
    view label() { <Icon name={icons.sliders_horizontal}/> }
    <div class="stack">
      <label>
        "Spin: {@spin_percent}%"
        <input
          type="range"
          aria-label="Spin"
          min="0"
          max="200"
          step="10"
          value={edit @spin_percent}
        />
        <small>"With none, births spread in ripples and there are no arms."</small>
      </label>
      <label>
        <input type="checkbox" role="switch" aria-label="Gas drifts in" checked={edit @has_infall}/>
        "Gas drifts in"
        <small>"With none, the galaxy lives on what you pour."</small>
      </label>
    </div>
  </menus.Popover>
}

view StartOver() {
  <menus.Menu class="ghost icon" aria-label="Start over" data-tip="Start over">
    view label() { <Icon name={icons.rotate_ccw}/> }
    for beginning in Beginning.all {
      <menus.MenuItem on.click={start_over(beginning)}>{beginning.label}</menus.MenuItem>
    }
  </menus.Menu>
}
