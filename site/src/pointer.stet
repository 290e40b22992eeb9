// The canvas, and what the pointer is doing on it. Places here are in CSS pixels.
import browser
import shading { Vec2, vec2 }
import extra/gestures

pub var canvas: HTMLCanvasElement? = none

// `at` is none while no pointer is over the canvas.
pub var at: Vec2? = none
pub var is_held = false

// A tap may begin and end between two frames, so it's kept until the next one.
var taps: List<Vec2> = []
var pointers = gestures.Pointers.new()

pub fn take_taps() -> List<Vec2> { replace(edit @taps, []) }

fn place_of(event: PointerEvent) -> Vec2 { vec2(F32(event.x), F32(event.y)) }

fn press(event: PointerEvent) {
  @pointers.press(event)
  @at = place_of(event)
  @is_held = @pointers.count() == 1 and event.button == 0
}

fn move(event: PointerEvent) {
  _ = @pointers.move(event)
  @at = place_of(event)
}

fn lift(event: PointerEvent) {
  if @pointers.lift(event) and @is_held { @taps.push(place_of(event)) }
  @is_held = false
}

fn cancel(event: PointerEvent) {
  @pointers.cancel(event)
  @is_held = false
}

pub view Canvas() {
  <canvas
    role="img"
    aria-label="A turning spiral galaxy"
    on.mount={@canvas = element}
    on.pointerdown={press(event)}
    on.pointermove={move(event)}
    on.pointerup={lift(event)}
    on.pointercancel={cancel(event)}
    on.pointerleave={@at = none}
  ></canvas>
}
