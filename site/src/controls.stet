// What the viewer has chosen, and the buttons that change it.
import icons { Icon }
import ./world { Tool }

pub var tool = Tool.pour

table hint_for(chosen: Tool) -> Str {
  :pour  => "Tap the galaxy to toss in gas, or hold to pour."
  :spark => "Tap or drag across a cold cloud to light it."
}

pub view Toolbar() {
  <footer class="toolbar">
    <p class="hint">{hint_for(@tool)}</p>
    <div class="buttons">
      <div class="segmented" role="group" aria-label="Tool">
        <button aria-pressed={@tool == :pour} on.click={@tool = :pour}>
          <Icon name={icons.cloud}/>"Pour"
        </button>
        <button aria-pressed={@tool == :spark} on.click={@tool = :spark}>
          <Icon name={icons.sparkles}/>"Spark"
        </button>
      </div>
    </div>
  </footer>
}
