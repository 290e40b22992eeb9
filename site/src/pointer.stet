// The canvas, and what the pointer is doing on it. Places here are in CSS pixels.
import browser
import shading { Vec2, vec2 }
import extra/gestures
import ./lens
import ./stage

const hold_milliseconds = 120.0

pub var canvas: HTMLCanvasElement? = none

// `at` is none while no pointer is over the canvas.
pub var at: Vec2? = none

// When the tool was pressed down, on the clock that frames use.
var pressed_at: F64? = none

// A tap may begin and end between two frames, so it's kept until the next one.
var taps: List<Vec2> = []
var pointers = gestures.Pointers.new()

// A press takes a moment to become a hold, since it may yet turn out to be a tap or a pinch.
pub fn is_held(now: F64) -> Bool { @pressed_at is some(time) and now - time > hold_milliseconds }

pub fn take_taps() -> List<Vec2> { replace(edit @taps, []) }

// Forgets what has been done since the last frame.
pub fn ignore() { _ = take_taps() }

// This is for someone who has no pointer. It stays where the galaxy is sure to be.
pub fn tap_anywhere() {
  size = lens.stage().size
  farthest = min(size.x, size.y) * 0.45
  @taps.push(size / 2 + stage.nudge(Random.below(1_000_000)) * farthest)
}

fn place_of(event: PointerEvent) -> Vec2 { vec2(F32(event.x), F32(event.y)) }

fn press(event: PointerEvent) {
  @pointers.press(event)
  @at = place_of(event)
  is_tool = @pointers.count() == 1 and event.button == 0
  @pressed_at = if is_tool { event.time_stamp } else { none }
}

// One finger or the main button uses the tool. Any other drag moves the camera.
fn move(event: PointerEvent) {
  if @pointers.move(event) is some(motion) and @pressed_at is none { lens.follow(motion) }
  @at = place_of(event)
}

fn lift(event: PointerEvent) {
  if @pointers.lift(event) and @pressed_at is not none { @taps.push(place_of(event)) }
  @pressed_at = none
}

fn cancel(event: PointerEvent) {
  @pointers.cancel(event)
  @pressed_at = none
}

pub view Canvas() {
  <canvas
    role="img"
    aria-label="A turning spiral galaxy"
    on.mount={@canvas = element}
    on.pointerdown={press(event)}
    on.pointermove={move(event)}
    on.pointerup={lift(event)}
    on.pointercancel={cancel(event)}
    on.pointerleave={@at = none}
    on.wheel.prevent={lens.follow(gestures.wheel(event, always_zooms: true))}
    on.contextmenu.prevent={}
  ></canvas>
}
